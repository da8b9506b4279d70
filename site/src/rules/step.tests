test "a height between two steps has the lower one under it, and the higher one from halfway" {
  heights: List<Height> = [0.0, 30.2, 30.24, 30.25, 30.29, 150.0]
  expect heights.map(level_under) == [0, 302, 302, 302, 302, 1500]
  expect heights.map(level_of) == [0, 302, 302, 303, 303, 1500]
}

test "a level is drawn round its own height, and meets the next" (level: Level) {
  height = F64(height_of(level).units) / 100.0
  expect level_near(height) == level
  expect lower_edge(level).is_near(height - 0.05, 1e-9)
  expect upper_edge(level).is_near(height + 0.05, 1e-9)
}
