// The tower from the side, with the controls that move the view.
import icons { Icon }
import extra/zoomable/buttons
import ../placing
import ../viewpoint
import ./camera { side_height, side_width }
import ./elevation { Elevation }

pub view SideView() {
  camera = viewpoint.camera

  <section class="panel side-view" aria-label="Side view">
    <header>
      <h2>"Side view"</h2>
      <small>"From leg {camera.front.letter}'s side"</small>
      <button class="small ghost" on.click={viewpoint.walk_round()}>
        <Icon name={icons.rotate_cw}/>"Walk round"
      </button>
    </header>
    <div class="drawing">
      <svg
        id="side-view"
        class="sky"
        viewBox="0 0 {side_width} {side_height}"
        role="application"
        aria-label="The tower from the side. The arrow keys move the selected newcomer."
        tabindex="0"
        on.keydown={nudge(event)}
      >
        <Elevation camera={camera} scene={viewpoint.scene} on.press={viewpoint.select(value)}/>
      </svg>
      <buttons.Buttons
        can_zoom_in={camera.can_zoom_in()}
        can_zoom_out={camera.can_zoom_out()}
        on.zoom={viewpoint.zoom(value)}
      />
    </div>
  </section>
}

fn nudge(event: KeyEvent) {
  if placing.movable is none or event.ctrl or event.meta or event.alt { return }
  levels = if event.shift { 10 } else { 1 }
  match event.key {
    "ArrowUp" => placing.raise(levels)
    "ArrowDown" => placing.raise(-levels)
    // Seen from the ground, the next leg clockwise is to the left of the nearest one.
    "ArrowLeft" => placing.shift_leg(1)
    "ArrowRight" => placing.shift_leg(-1)
    else => return
  }

  event.prevent_default()
}
