// Whole numbers keep the model's arithmetic exact, and make edges and corners touch often.
type Coordinate = Int where -4 <= it <= 4
type Corner = (Coordinate, Coordinate)

fn turn(a: Corner, b: Corner, c: Corner) -> Int {
  (b.0 - a.0) * (c.1 - a.1) - (b.1 - a.1) * (c.0 - a.0)
}

fn clockwise(a: Corner, b: Corner, c: Corner) -> List<Corner> {
  if turn(a, b, c) < 0 { [a, b, c] } else { [c, b, a] }
}

fn edges(corners: [Corner]) -> List<(Corner, Corner)> {
  List.filled_by(3, i => (corners[i], corners[(i + 1) % 3]))
}

fn holds(triangle: [Corner], point: Corner) -> Bool {
  edges(triangle).all(((from, to)) => turn(from, to, point) <= 0)
}

fn cross(a: Corner, b: Corner, c: Corner, d: Corner) -> Bool {
  turn(a, b, c) * turn(a, b, d) < 0 and turn(c, d, a) * turn(c, d, b) < 0
}

fn points(corners: [Corner]) -> List<Point> {
  corners.map(corner => Point { east: F64(corner.0), north: F64(corner.1) })
}

test "two triangles meet just when one holds a corner of the other, or their edges cross" (
  one: (Corner, Corner, Corner),
  two: (Corner, Corner, Corner),
) {
  if turn(one.0, one.1, one.2) == 0 or turn(two.0, two.1, two.2) == 0 { return }
  (first, second) = (clockwise(one.0, one.1, one.2), clockwise(two.0, two.1, two.2))
  expected = first.any(corner => holds(second, corner))
    or second.any(corner => holds(first, corner))
    or edges(first).any(((a, b)) => edges(second).any(((c, d)) => cross(a, b, c, d)))
  expect outlines_meet(points(first), points(second)) == expected
}

test "a strip reaches as far as its length and width say" {
  bearing = each(0.0, 77.0, 180.0, 301.0)
  beam = strip(origin, bearing, 10.0, 2.0, 2.0)
  for (ahead, aside, is_inside) in [
    (9.9, 0.9, true), (0.1, -0.9, true), (10.1, 0.0, false), (-0.1, 0.0, false), (5.0, 1.1, false),
    (5.0, -1.1, false),
  ] {
    spot = origin.toward(bearing, ahead).toward(bearing + 90.0, aside)
    expect outlines_meet(beam, strip(spot, 0.0, 0.01, 0.01, 0.01)) == is_inside
  }
}
