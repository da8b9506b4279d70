// Where things fall in the top view, which has north at the top.
import ../rules/geometry { Point }
import ../rules/tower { Leg, Tower }
import ./pointer { Spot }

pub const top_size = 340.0
pub const top_middle = 170.0

// The compass ring's radius.
pub const ring = 148.0

// There's this much room between each leg and the ring, in metres.
const surround = 2.6

// A section through the tower at one height.
pub data Overhead { tower: Tower, height: F64 }

pub fn Overhead.scale(self) -> F64 { ring / (@tower.radius_at(@height) + surround) }
pub fn Overhead.x(self, point: Point) -> F64 { top_middle + point.east * @scale() }
pub fn Overhead.y(self, point: Point) -> F64 { top_middle - point.north * @scale() }

pub fn Overhead.path(self, outline: [Point]) -> Text {
  corners = outline.map(corner => "{@x(corner).to_fixed(1)} {@y(corner).to_fixed(1)}")
  "M{corners.join("L")}Z"
}

pub fn Overhead.leg_nearest(self, spot: Spot) -> Leg {
  point = Point { east: (spot.x - top_middle) / @scale(), north: (top_middle - spot.y) / @scale() }
  @tower.legs().min_by(leg => @tower.leg_at(leg, @height).distance_to(point).ordered_bits())
    else panic("a tower has legs")
}

// A place in a round drawing, by its bearing and its distance from the middle.
pub fn polar(bearing: F64, distance: F64) -> (F64, F64) {
  angle = bearing.to_radians()
  (top_middle + distance * angle.sin(), top_middle - distance * angle.cos())
}
