// The tower from the side.
import ../planner
import ./camera { Camera, side_height, side_width }
import ./lattice { Backdrop, Lattice }

pub view SideView() {
  live camera = Camera.whole(planner.plan.site.tower)

  <svg
    id="side-view"
    class="sky"
    viewBox="0 0 {side_width} {side_height}"
    role="img"
    aria-label="Side view"
  >
    <Backdrop camera={@camera}/>
    <Lattice camera={@camera}/>
  </svg>
}
