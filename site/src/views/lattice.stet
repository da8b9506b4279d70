// The tower's steel, the ground and the ruler, as they're seen from the side.
import ../rules/geometry { origin }
import ../rules/tower { Tower }
import ../rules/units { to_float }
import ./camera { Camera, side_height, side_width }

// The frame may be wider or taller than the drawing, so the backdrop goes on past its edges.
const overhang = 1000.0

pub view Backdrop(camera: Camera) {
  ground = camera.y(0.0)
  spacing = if camera.span > 70.0 { 10 } else if camera.span > 28.0 { 5 } else { 2 }

  <rect
    class="ground"
    x={-overhang}
    y={ground}
    width={side_width + 2.0 * overhang}
    height={overhang}
  />
  for metres in 0..=camera.tower.height.units / 100 by spacing {
    y = camera.y(F64(metres))
    if 12.0 < y < side_height - 4.0 {
      <line class="level" x1={-overhang} x2={side_width + overhang} y1={y} y2={y}/>
      <text class="ruler" x="8" y={y - 4.0}>"{metres} m"</text>
    }
  }
}

// The steel is drawn in two halves, the far one first.
pub view Lattice(camera: Camera) {
  tower = camera.tower
  top = camera.y(to_float(tower.height))
  thickness = (camera.scale() * 0.12).clamp(1.5, 6.0)

  for is_near in [false, true] {
    <g class="steel" class.far={not is_near}>
      <path d={bracing(camera, is_near)} stroke-width={thickness * 0.4}/>
      <path d={legs(camera, is_near)} stroke-width={thickness}/>
    </g>
  }
  <line
    class="rod"
    x1={camera.x(origin)}
    x2={camera.x(origin)}
    y1={top}
    y2={top - camera.scale() * 1.5}
  />
  <circle class="beacon" cx={camera.x(origin)} cy={top - camera.scale() * 1.5} r="4"/>
}

fn legs(camera: Camera, is_near: Bool) -> Text {
  tower = camera.tower
  heights = [0.0, to_float(tower.taper_end), to_float(tower.height)]
  tower.legs()
    .filter(leg => (camera.nearness(tower.leg_at(leg, 0.0)) > 0.0) == is_near)
    .map(leg => "M" + heights.map(height => camera.on_leg(leg, height)).join("L"))
    .join("")
}

// The bracing is only an impression. Each bay of each face gets a cross and a top rail.
fn bracing(camera: Camera, is_near: Bool) -> Text {
  tower = camera.tower
  heights = bay_heights(tower)
  var path = ""
  for leg in tower.legs() {
    next = tower.next_leg(leg, 1)
    nearness = camera.nearness(tower.leg_at(leg, 0.0)) + camera.nearness(tower.leg_at(next, 0.0))
    if (nearness > 0.0) != is_near { continue }
    for bay in 1..heights.size {
      (low, high) = (heights[bay - 1], heights[bay])
      path.add("M{camera.on_leg(leg, low)}L{camera.on_leg(next, high)}")
      path.add("L{camera.on_leg(leg, high)}L{camera.on_leg(next, low)}")
    }
  }

  path
}

// Bays are roughly square, and one ends where the taper does.
fn bay_heights(tower: Tower) -> List<F64> {
  var heights: List<F64> = [0.0], height = 0.0
  for end in [to_float(tower.taper_end), to_float(tower.height)] {
    while height < end {
      bay = max(tower.width_at(height) * 0.9, 1.0)
      height = if height + bay * 1.5 > end { end } else { height + bay }
      heights.push(height)
    }
  }

  heights
}
