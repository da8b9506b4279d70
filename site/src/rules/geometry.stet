// Shapes as they're seen from above, in metres from the middle of the tower.

pub data Point { east: F64, north: F64 }

pub const origin = Point { east: 0.0, north: 0.0 }

// The point that's `distance` away along a compass bearing.
pub fn Point.toward(self, bearing: F64, distance: F64) -> Point {
  angle = bearing.to_radians()
  Point { east: @east + distance * angle.sin(), north: @north + distance * angle.cos() }
}

pub fn Point.distance_to(self, other: Point) -> F64 {
  (@east - other.east).hypot(@north - other.north)
}
