// Shapes as they're seen from above, in metres from the middle of the tower.

pub data Point { east: F64, north: F64 }

pub const origin = Point { east: 0.0, north: 0.0 }

// The point that's `distance` away along a compass bearing.
pub fn Point.toward(self, bearing: F64, distance: F64) -> Point {
  angle = bearing.to_radians()
  Point { east: @east + distance * angle.sin(), north: @north + distance * angle.cos() }
}

pub fn Point.distance_to(self, other: Point) -> F64 {
  (@east - other.east).hypot(@north - other.north)
}

// How far a point is from the middle of the tower in one direction.
pub fn Point.along(self, bearing: F64) -> F64 {
  angle = bearing.to_radians()
  @east * angle.sin() + @north * angle.cos()
}

// The corners of a convex shape, in clockwise order.
pub type Outline = List<Point>

// A strip that runs from `start` along a bearing, and may widen as it goes.
pub fn strip(start: Point, bearing: F64, length: F64, near_width: F64, far_width: F64) -> Outline {
  end = start.toward(bearing, length)
  [
    start.toward(bearing - 90.0, near_width / 2.0),
    end.toward(bearing - 90.0, far_width / 2.0),
    end.toward(bearing + 90.0, far_width / 2.0),
    start.toward(bearing + 90.0, near_width / 2.0),
  ]
}

fn is_left_of(point: Point, from: Point, to: Point) -> Bool {
  (to.east - from.east) * (point.north - from.north)
    > (to.north - from.north) * (point.east - from.east)
}

// Whether all of `other` is beyond one edge of `outline`.
fn shuts_out(outline: [Point], other: [Point]) -> Bool {
  for index, from in outline {
    to = outline[(index + 1) % outline.size]
    if other.all(point => is_left_of(point, from, to)) { return true }
  }

  false
}

// Two convex shapes are apart just when an edge of one of them separates them.
pub fn outlines_meet(first: [Point], second: [Point]) -> Bool {
  not shuts_out(first, second) and not shuts_out(second, first)
}

// An outline that's filled in between two heights.
pub data Solid { outline: Outline, bottom: F64, top: F64 }

// One solid may end just where another begins. The tolerance keeps rounding from deciding that.
pub fn Solid.meets(self, other: Solid) -> Bool {
  min(@top, other.top) - max(@bottom, other.bottom) > 1e-6
    and outlines_meet(@outline, other.outline)
}

pub fn Solid.spans(self, height: F64, margin: F64 = 0.0) -> Bool {
  @bottom - margin <= height <= @top + margin
}
