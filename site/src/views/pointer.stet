// A place in a drawing, in the drawing's own units.
pub data Spot { x: F64, y: F64 }

// An <svg> fits its drawing into its box and centres it, which may leave margins on two sides.
pub fn spot_of(event: PointerEvent, width: F64, height: F64) -> Spot {
  scale = max(min(event.width / width, event.height / height), 0.001)
  Spot {
    x: width / 2.0 + (event.x - event.width / 2.0) / scale,
    y: height / 2.0 + (event.y - event.height / 2.0) / scale,
  }
}

// A hand that only means to click still moves a little.
pub fn Spot.is_near(self, other: Spot) -> Bool { (@x - other.x).hypot(@y - other.y) < 3.0 }

expect spot_of(PointerEvent { x: 150.0, y: 50.0, width: 400.0, height: 200.0 }, 100.0, 100.0)
  == Spot { x: 25.0, y: 25.0 }
