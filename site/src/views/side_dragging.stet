// In the side view, dragging a newcomer moves it, and dragging anything else moves the view.
import ../dragging
import ../rules/step { level_near, mount_at }
import ../rules/tower { Leg }
import ../viewpoint
import ./camera { side_height, side_width }
import ./hand { Gesture, Hand, Target }
import ./pointer { Spot, spot_of }

// `grip` is how far below the pointer the newcomer is drawn, and `leg` is the one that it was on.
// `height` is where the sky was taken hold of.
type Hold = newcomer(grip: F64, leg: Leg?) | sky(height: F64)

// Unlike the top view's, this is outside the view, since scrolling has to carry a drag along.
var hand = Hand<Hold>.new()

// Where the pointer is, once it has begun to carry a newcomer.
pub live carried_at: Spot? = match @hand.gesture {
  some(held) if dragging.is_on and held.has_moved => held.stroke.end
  else => none
}

pub fn touch(target: Target) { @hand.touch(target) }

// While a newcomer is held, only the same pointer can start again, as it does if its release was
// lost.
pub fn press(event: PointerEvent) {
  pressed = @hand.take_target()
  if event.button != 0 or (dragging.is_on and not @hand.follows(event.id)) { return }
  spot = spot_of(event, side_width, side_height)
  if pressed is some(:antenna(id)) { viewpoint.select(id) }
  if pressed is not none { dragging.pick_up() }
  hold: Hold = if dragging.is_on {
    newcomer_held_at(spot)
  } else {
    :sky(viewpoint.camera.height_at(spot.y))
  }

  @hand.press(event.id, spot, hold)
}

fn newcomer_held_at(spot: Spot) -> Hold {
  piece = viewpoint.scene.selected else return :newcomer(0.0, none)
  :newcomer(viewpoint.camera.y(piece.height()) - spot.y, piece.mount.leg)
}

pub fn slide(event: PointerEvent) {
  if @hand.slide(event.id, spot_of(event, side_width, side_height)) { follow_pointer() }
}

pub fn follow_pointer() {
  Gesture { hold, stroke, .. } = @hand.gesture else return
  (camera, y) = (viewpoint.camera, stroke.end.y)
  match hold {
    :sky(height) => viewpoint.look_at(camera.centre + height - camera.height_at(y))
    :newcomer(grip, leg) => {
      level = level_near(camera.height_at((y + grip).clamp(0.0, side_height)))
      dragging.carry_to(mount_at(stroke.leg(camera, leg), level))
    }
  }
}

pub fn let_go(event: PointerEvent) -> Bool { @hand.let_go(event.id) }
