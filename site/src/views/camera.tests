import ../rules/fixtures { square_tower }

const three_legs = Tower { ..square_tower, shape: :triangular }

test "from the north, east is on the left" {
  camera = Camera(three_legs, :a, 20.0, 20.0)
  xs = three_legs.legs().map(leg => camera.x(three_legs.leg_at(leg, 20.0)).round())
  expect xs == [272.0, 236.0, 308.0]
}

test "no leg hides another, whichever is in front" (front: Leg) {
  camera = Camera(square_tower, front, 20.0, 20.0)
  var xs = Leg.all.map(leg => camera.x(square_tower.leg_at(leg, 20.0)))
  xs.sort()
  for index in 1..4 { expect xs[index] - xs[index - 1] > 30.0 }
}

test "heights go up the drawing, and can be read back" {
  camera = Camera(square_tower, :a, 20.0, 20.0)
  expect [30.0, 20.0, 15.0].map(height => camera.y(height)) == [0.0, 360.0, 540.0]
  expect camera.height_at(540.0) == 15.0
}

test "the view stops just past each end of the tower" {
  expect Camera(square_tower, :a, 99.0, 20.0).height_at(0.0) == 43.0
  expect Camera(square_tower, :a, -99.0, 20.0).height_at(side_height) == -3.0
  expect Camera(square_tower, :a, 0.0, 999.0) == Camera.whole(square_tower)
}
