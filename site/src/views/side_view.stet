// The tower from the side, with the controls that move the view.
import icons { Icon }
import extra/zoomable/buttons
import ../placing
import ../viewpoint
import ./leg_map { LegMap, LegMapKey }
import ./side_drawing { SideDrawing }

pub view SideView() {
  camera = viewpoint.camera

  <section class="panel side-view" aria-label="Side view">
    <header>
      <h2>"Side view"</h2>
      <small>
        if placing.options?.suggestions.is_empty() != false {
          "From leg {camera.front.letter}'s side"
        } else {
          "Drag the newcomer to a green stretch"
        }
      </small>
      <button class="small ghost" on.click={viewpoint.walk_round()}>
        <Icon name={icons.rotate_cw}/>"Walk round"
      </button>
    </header>
    <div class="beside">
      <div class="drawing">
        <SideDrawing/>
        <buttons.Buttons
          can_zoom_in={camera.can_zoom_in()}
          can_zoom_out={camera.can_zoom_out()}
          on.zoom={viewpoint.zoom(value)}
        />
      </div>
      <LegMap/>
    </div>
    if placing.options is not none { <LegMapKey/> }
  </section>
}
