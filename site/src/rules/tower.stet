// A lattice tower, which tapers from its base and may end in a straight section.
import ./geometry { Point, origin }
import ./units { Bearing, Metres, to_float }

// The legs are lettered clockwise, as seen from above.
pub table Leg | letter: Str {
  a           | "A"
  b           | "B"
  c           | "C"
  d           | "D"
}

pub table Shape | label: Str   | leg_count: Int {
  triangular    | "Three legs" | 3
  square        | "Four legs"  | 4
}

pub type TowerHeight = Metres where 6.0 <= it <= 150.0, "Enter a height from 6 to 150 m."
pub type FaceWidth = Metres where 0.3 <= it <= 20.0, "Enter a width from 0.3 to 20 m."
pub type Height = Metres where 0.0 <= it <= 150.0, "Enter a height from 0 to 150 m."

pub data Tower {
  shape: Shape,
  height: TowerHeight,
  base_width: FaceWidth,
  top_width: FaceWidth,
  // Above this height, the legs are upright.
  taper_end: TowerHeight,
  leg_a_bearing: Bearing,
} where top_width <= base_width and taper_end <= height

pub fn Tower.has(self, leg: Leg) -> Bool { Int(leg) < @shape.leg_count }

pub fn Tower.legs(self) -> List<Leg> {
  claim every leg: Leg { result.has(leg) == @has(leg) }

  match @shape {
    :triangular => [:a, :b, :c]
    :square => [:a, :b, :c, :d]
  }
}

// The direction of a leg from the middle of the tower.
pub fn Tower.leg_bearing(self, leg: Leg) -> F64 {
  F64((@leg_a_bearing + Int(leg) * 360 / @shape.leg_count) % 360)
}

// The distance from one leg to the next.
pub fn Tower.width_at(self, height: F64) -> F64 {
  tapered = (height / to_float(@taper_end)).clamp(0.0, 1.0)
  to_float(@base_width) - tapered * to_float(@base_width - @top_width)
}

// The distance from the middle of the tower to each leg.
pub fn Tower.radius_at(self, height: F64) -> F64 {
  half_angle = 180.0 / F64(@shape.leg_count)
  @width_at(height) / (2.0 * half_angle.to_radians().sin())
}

pub fn Tower.leg_at(self, leg: Leg, height: F64) -> Point {
  origin.toward(@leg_bearing(leg), @radius_at(height))
}

// The leg that's a number of places clockwise, or anticlockwise if that's negative.
pub fn Tower.next_leg(self, leg: Leg, places: Int) -> Leg {
  Leg.all[(Int(leg) + places).floor_mod(@shape.leg_count)]
}
