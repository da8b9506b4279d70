import ./fixtures { dish, on, square_tower, test_site }

test "a cable goes the shorter way round from the ladder" {
  // 5 m on the ground, 20 m up, 2 m for each face, a 1 m arm and 3 m of slack.
  lengths = Leg.all.map(leg => cable_length(test_site, dish("Dish"), on(leg, 20.0)))
  expect lengths == [29, 31, 33, 31]
}

test "a part of a metre is rounded up" {
  expect cable_length(test_site, dish("Dish"), on(:a, 20.01)) == 30
}

test "a cable follows the lean of the leg" {
  // The leg leans in by 9 m as it rises by 12 m, so that part is 15 m long.
  tower = Tower { ..square_tower, base_width: 14.72, taper_end: 12.0 }
  expect cable_length(Site { ..test_site, tower }, dish("Dish"), on(:a, 20.0)) == 32
}

test "a cable crosses a face at the mount's height, where the tower is narrower" {
  tower = Tower { ..square_tower, base_width: 14.72, taper_end: 12.0 }
  expect cable_length(Site { ..test_site, tower }, dish("Dish"), on(:b, 20.0)) == 34
}

test "on three legs, each is one face from the others" {
  site = Site { ..test_site, tower: Tower { ..square_tower, shape: :triangular }, ladder: :c }
  expect site.tower.legs().map(leg => cable_length(site, dish("Dish"), on(leg, 20.0)))
    == [31, 31, 29]
}
