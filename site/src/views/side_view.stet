// The tower from the side, with the controls that move the view.
import icons { Icon }
import extra/zoomable/buttons
import ../viewpoint
import ./camera { side_height, side_width }
import ./elevation { Elevation }

pub view SideView() {
  camera = viewpoint.camera

  <section class="panel side-view" aria-label="Side view">
    <header>
      <h2>"Side view"</h2>
      <small>"From leg {camera.front.letter}'s side"</small>
      <button class="small ghost" on.click={viewpoint.walk_round()}>
        <Icon name={icons.rotate_cw}/>"Walk round"
      </button>
    </header>
    <div class="drawing">
      <svg
        id="side-view"
        class="sky"
        viewBox="0 0 {side_width} {side_height}"
        role="img"
        aria-label="The tower from the side"
      >
        <Elevation camera={camera} scene={viewpoint.scene} on.press={viewpoint.select(value)}/>
      </svg>
      <buttons.Buttons
        can_zoom_in={camera.can_zoom_in()}
        can_zoom_out={camera.can_zoom_out()}
        on.zoom={viewpoint.zoom(value)}
      />
    </div>
  </section>
}
