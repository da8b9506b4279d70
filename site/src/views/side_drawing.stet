// The side view's drawing. Dragging a newcomer moves it, and dragging anything else moves the view.
import ../dragging
import ../placing
import ../planner
import ../rules/step { level_near, levels_per_metre, lower_edge, mount_at, upper_edge }
import ../rules/survey { Stretch }
import ../rules/tower { Leg }
import ../rules/units { to_float }
import ../viewpoint
import ./camera { Camera, side_height, side_width }
import ./elevation { Elevation }
import ./hand { Gesture, Hand }
import ./pointer { Spot, spot_of }
import ./stroke { stripe_width }

// The view follows a newcomer that's held this close to its top or bottom.
const edge = 36.0

// A newcomer that's on the ground waits in a box, to the right of the ruler and below the names.
const box_left = 52.0
const box_top = 600.0

// `grip` is how far below the pointer the newcomer is drawn, and `leg` is the one that it was on.
// `height` is where the sky was taken hold of.
type Hold = newcomer(grip: F64, leg: Leg?) | sky(height: F64)

// This is the file's and not the view's, since the task that follows the edge reads it.
var hand = Hand<Hold>.new()

pub view SideDrawing() {
  live is_waiting = placing.movable is some(newcomer) and newcomer.antenna.mount is none

  <svg
    id="side-view"
    class="sky"
    class.dragging={dragging.is_on}
    viewBox="0 0 {side_width} {side_height}"
    role="application"
    aria-label="The tower from the side. The arrow keys move the selected newcomer."
    tabindex="0"
    on.keydown={nudge(event)}
    on.pointerdown={press(event)}
    on.pointermove={slide(event)}
    on.pointerup={if @hand.let_go(event.id) { dragging.drop() }}
    on.pointercancel={if @hand.let_go(event.id) { planner.end_trial() }}
    on.wheel={scroll(event)}
  >
    if placing.options is some(options) {
      for index, stretch in options.stretches if stretch.verdict == :workable key index {
        <Room camera={viewpoint.camera} stretch={stretch}/>
      }
    }
    <Elevation
      camera={viewpoint.camera}
      scene={viewpoint.scene}
      left_end={if @is_waiting { box_top } else { side_height }}
      on.press={@hand.touch(:antenna(value))}
    />
    if @is_waiting {
      <g
        class="piece newcomer waiting"
        transform="translate({box_left} {box_top})"
        on.pointerdown={@hand.touch(:waiting_newcomer)}
      >
        <rect y="4" width="88" height="84" rx="10"/>
        <ellipse class="shell-part" cx="39" cy="29" rx="13" ry="19"/>
        <ellipse class="radome" cx="49" cy="29" rx="13" ry="19"/>
        <text x="44" y="64">"Drag it " <tspan x="44" dy="15">"onto a leg"</tspan></text>
      </g>
    }
  </svg>
}

// Lights up a length of leg where the newcomer would work.
view Room(camera: Camera, stretch: Stretch) {
  (bottom, top) = (lower_edge(stretch.first), upper_edge(stretch.last))
  bend = to_float(camera.tower.taper_end).clamp(bottom, top)

  <path
    class="room"
    stroke-width={stripe_width}
    d="M{[bottom, bend, top].map(height => camera.on_leg(stretch.leg, height)).join("L")}"
  />
}

fn press(event: PointerEvent) {
  pressed = @hand.take_target()
  if event.button != 0 or (dragging.is_on and not @hand.follows(event.id)) { return }
  spot = spot_of(event, side_width, side_height)
  if pressed is some(:antenna(id)) { viewpoint.select(id) }
  if pressed is not none { dragging.pick_up() }
  hold: Hold = if dragging.is_on {
    newcomer_held_at(spot)
  } else {
    :sky(viewpoint.camera.height_at(spot.y))
  }

  @hand.press(event.id, spot, hold)
}

fn newcomer_held_at(spot: Spot) -> Hold {
  piece = viewpoint.scene.selected else return :newcomer(0.0, none)
  :newcomer(viewpoint.camera.y(piece.height()) - spot.y, piece.mount.leg)
}

fn slide(event: PointerEvent) {
  if @hand.slide(event.id, spot_of(event, side_width, side_height)) { follow_pointer() }
}

fn follow_pointer() {
  Gesture { hold, stroke, .. } = @hand.gesture else return
  (camera, y) = (viewpoint.camera, stroke.end.y)
  match hold {
    :sky(height) => viewpoint.look_at(camera.centre + height - camera.height_at(y))
    :newcomer(grip, leg) => {
      level = level_near(camera.height_at((y + grip).clamp(0.0, side_height)))
      dragging.carry_to(mount_at(stroke.leg(camera, leg), level))
    }
  }
}

fn scroll(event: PointerEvent) {
  // With Ctrl, the wheel zooms the browser.
  if event.ctrl { return }
  before = viewpoint.camera
  viewpoint.look_at(before.centre - event.dy / before.scale())

  // At either end of the tower, the wheel scrolls the page.
  if viewpoint.camera.centre != before.centre { event.prevent_default() }
  if dragging.is_on { follow_pointer() }
}

// This is 1 while a newcomer is held at the top edge, and -1 while it's at the bottom.
live climb: F64 = match @hand.gesture {
  some(held) if dragging.is_on and held.has_moved and held.stroke.end.y < edge => 1.0
  some(held) if dragging.is_on and held.has_moved and held.stroke.end.y > side_height - edge => -1.0
  else => 0.0
}

task follow_past_the_edge {
  run while @climb != 0.0

  loop {
    await sleep(30ms)
    viewpoint.look_at(viewpoint.camera.centre + @climb * viewpoint.camera.span / 100.0)
    follow_pointer()
  }
}

fn nudge(event: KeyEvent) {
  if placing.movable is none or event.ctrl or event.meta or event.alt { return }
  levels = if event.shift { levels_per_metre } else { 1 }
  match event.key {
    "ArrowUp" => placing.raise(levels)
    "ArrowDown" => placing.raise(-levels)
    // Seen from the ground, the next leg clockwise is to the left of the nearest one.
    "ArrowLeft" => placing.shift_leg(1)
    "ArrowRight" => placing.shift_leg(-1)
    else => return
  }

  event.prevent_default()
}
