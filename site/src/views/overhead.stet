// Where things fall in the top view, which has north at the top.
import ../rules/footprint { Footprint, beam_margin }
import ../rules/geometry { Point, origin }
import ../rules/tower { Leg, Tower }
import ../rules/units { to_float }
import ./pointer { Spot }

pub const top_size = 340.0
pub const top_middle = 170.0

// The compass ring's radius.
pub const ring = 148.0

// There's at least this much room between each leg and the ring, in metres.
const surround = 2.6

// An antenna keeps off the ring's ticks, and its face has room for the arrow and some of the beam.
const tick_room = 8.0
const arrow_room = 26.0

// A section through the tower at one height. `scale` is the drawing's units to a metre.
pub type Overhead { pub readonly tower: Tower, pub readonly height: F64, pub readonly scale: F64 }

// The scale is small enough to show the whole of each of these shapes.
pub fn Overhead.new(tower: Tower, height: F64, shapes: [Footprint]) -> Overhead {
  var scale = ring / (tower.radius_at(height) + surround)
  for shape in shapes {
    scale = min(scale, (ring - arrow_room) / shape.face.distance_to(origin))
    for corner in shape.body.outline {
      scale = min(scale, (ring - tick_room) / (corner.distance_to(origin) + to_float(beam_margin)))
    }
  }

  Overhead { tower, height, scale }
}

pub fn Overhead.x(self, point: Point) -> F64 { top_middle + point.east * @scale }
pub fn Overhead.y(self, point: Point) -> F64 { top_middle - point.north * @scale }

pub fn Overhead.path(self, outline: [Point]) -> Text {
  corners = outline.map(corner => "{@x(corner).to_fixed(1)} {@y(corner).to_fixed(1)}")
  "M{corners.join("L")}Z"
}

pub fn Overhead.leg_nearest(self, spot: Spot) -> Leg {
  point = Point { east: (spot.x - top_middle) / @scale, north: (top_middle - spot.y) / @scale }
  @tower.legs().min_by(leg => @tower.leg_at(leg, @height).distance_to(point).ordered_bits())
    else panic("a tower has legs")
}

// A place in a round drawing, by its bearing and its distance from the middle.
pub fn polar(bearing: F64, distance: F64) -> (F64, F64) {
  angle = bearing.to_radians()
  (top_middle + distance * angle.sin(), top_middle - distance * angle.cos())
}
