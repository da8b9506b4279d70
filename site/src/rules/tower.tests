const tapered = Tower {
  shape: :triangular,
  height: 60.0,
  base_width: 6.0,
  top_width: 2.0,
  taper_end: 40.0,
  leg_a_bearing: 300,
}

test "a tower narrows to the end of its taper, and is straight above that" {
  expect [0.0, 10.0, 40.0, 60.0].map(height => tapered.width_at(height)) == [6.0, 5.0, 2.0, 2.0]
}

test "the legs go clockwise from leg A" {
  square = Tower { ..tapered, shape: :square }
  expect tapered.legs().map(leg => tapered.leg_bearing(leg)) == [300.0, 60.0, 180.0]
  expect square.legs().map(leg => square.leg_bearing(leg)) == [300.0, 30.0, 120.0, 210.0]
}

test "a leg at a bearing of 180 is due south" {
  foot = tapered.leg_at(:c, 0.0)
  expect foot.east.is_near(0.0, 1e-9) and foot.north.is_near(-3.4641, 1e-4)
}

test "neighbouring legs are a face's width apart" (tower: Tower, anywhere: Height) {
  height = to_float(anywhere)
  gap = tower.leg_at(:a, height).distance_to(tower.leg_at(:b, height))
  expect gap.is_near(tower.width_at(height), 1e-9)
}
