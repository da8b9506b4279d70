import ../rules/fixtures { square_tower }
import ../rules/tower { FaceWidth, Shape, Tower }
import ../rules/units { Bearing }

// Seen from the north, the legs are at x = 272 for A, 236 for B and 308 for C.
const three_legs = Tower { ..square_tower, shape: :triangular }

// The newcomer is on leg A.
fn leg_after(path: [(F64, F64)]) -> Leg {
  var stroke = Stroke(Spot { x: path[0].0, y: path[0].1 })
  for (x, y) in path[1..] { stroke = stroke.to(Spot { x, y }) }
  stroke.leg(Camera(three_legs, :a, 20.0, 20.0), :a)
}

test "a wobble keeps the leg, and any more goes to the nearest, even between two" {
  expect leg_after([(285.0, 300.0), (295.0, 200.0)]) == :a
  expect leg_after([(285.0, 300.0), (295.1, 200.0)]) == :c
  expect leg_after([(272.0, 300.0), (289.0, 200.0)]) == :a
}

test "a drag that has gone aside and come back isn't straight" {
  expect leg_after([(308.0, 300.0), (308.0, 200.0)]) == :a
  expect leg_after([(308.0, 300.0), (280.0, 250.0), (308.0, 200.0)]) == :c
}

test "a short move sideways onto a leg takes it, unless it's the start of a drag up or down" {
  expect leg_after([(302.0, 300.0), (308.0, 301.0)]) == :c
  expect leg_after([(302.0, 300.0), (308.0, 301.0), (308.0, 200.0)]) == :a
  expect leg_after([(302.0, 300.0), (302.0, 200.0), (308.0, 301.0)]) == :a
}

test "an unsteady click on a name keeps the leg" {
  expect leg_after([(440.0, 300.0), (446.0, 300.0)]) == :a
}

test "where the legs are closer than a wobble, a drag to the next one still takes it" {
  tall = Tower { ..three_legs, height: 150.0, taper_end: 150.0 }
  camera = Camera.whole(tall)
  start = Spot { x: 272.0, y: 300.0 }
  expect Stroke(start).to(Spot { x: 276.6, y: 200.0 }).leg(camera, :a) == :c
  expect Stroke(start).to(Spot { x: 274.0, y: 200.0 }).leg(camera, :a) == :a
}

type Tenths = Int where 3 <= it <= 200
type Metre = Int where 0 <= it <= 150

test "a drag from one leg to another takes it, on any tower, from any side and at any zoom" (
  shape: Shape,
  widths: (Tenths, Tenths),
  leg_a_bearing: Bearing,
  legs: (Leg, Leg, Leg),
  heights: (Metre, Metre),
  span: Metre,
) {
  (from, to, front) = legs
  tower = Tower {
    shape,
    height: 150.0,
    base_width: FaceWidth.units(10 * max(widths.0, widths.1)),
    top_width: FaceWidth.units(10 * min(widths.0, widths.1)),
    taper_end: 100.0,
    leg_a_bearing,
  }

  if not (tower.has(from) and tower.has(to)) { return }
  camera = Camera(tower, front, F64(heights.0), F64(span))
  start = spot_on(camera, from, F64(heights.0))
  end = spot_on(camera, to, F64(heights.1))
  expect Stroke(start).to(end).leg(camera, none) == to

  // On a taper, the foot of one leg can be straight below the top of the next.
  is_across =
    (end.x - start.x).abs() > (end.x - spot_on(camera, from, F64(heights.1)).x).abs() / 2.0
  if is_across { expect Stroke(start).to(end).leg(camera, from) == to }
}

fn spot_on(camera: Camera, leg: Leg, height: F64) -> Spot {
  Spot { x: camera.x(camera.tower.leg_at(leg, height)), y: camera.y(height) }
}
