import ./fixtures { dish, on, plan_of, test_site }
import ./site { Site }

// The figures here were worked out apart from the code. At 20 m in open country, a 40 m/s wind
// presses with 0.613 × 2.01 × (20 / 274)^(2 / 9.5) × 40² = 1136.23 Pa.

test "a dish catches most from the front, less from behind and least from the side" {
  plan = plan_of([dish("East", bearing: 90).at(on(:a, 20.0))])
  expect load_from(plan, 6) == 23_203   // 1.3 × π/4 m²
  expect load_from(plan, 18) == 17_848  // π/4 m²
  expect load_from(plan, 0) == 11_363   // 0.5 m²
  expect load_from(plan, 9) == 17_283   // Half of the front's and half of the side's.
  expect peak_of(loads(plan)) == Peak { direction: 6, load: 23_203 }
}

test "a panel is the same from the front and from behind" {
  panel = Antenna { ..dish("Panel").at(on(:a, 20.0)), body: :panel(0.4, 2.0) }
  expect [0, 6, 12].map(direction => load_from(plan_of([panel]), direction))
    == [25_452, 9545, 25_452]
}

test "pressure depends on the terrain, and has a floor near the ground" {
  expect Wind { speed: 40, terrain: :town }.pressure_at(20.0).is_near(859.16, 0.01)
  expect Wind { speed: 40, terrain: :shore }.pressure_at(20.0).is_near(1306.49, 0.01)
  expect Wind { speed: 40, terrain: :open }.pressure_at(1.0).is_near(833.68, 0.01)
  expect Wind { speed: 40, terrain: :town }.pressure_at(1.0).is_near(686.56, 0.01)
  expect Wind { speed: 40, terrain: :shore }.pressure_at(1.0).is_near(1010.22, 0.01)
}

test "equipment awaiting removal counts, and a newcomer on the ground doesn't" {
  leaving = Antenna { ..dish("Old").at(on(:a, 20.0)), status: :leaving }
  plan = plan_of([leaving, dish("Placed", bearing: 90).at(on(:b, 20.0)), dish("Waiting")])
  expect load_from(plan, 0) == 23_203 + 11_363
  expect Status.all.map(status => share_of(plan, status, 0)) == [0, 23_203, 11_363]
}

test "a tower is overloaded as soon as one direction passes the allowance" {
  antennas = [dish("Dish", bearing: 345).at(on(:a, 20.0))]
  expect is_overloaded(plan_of(antennas, site: Site { ..test_site, allowance: 23.2 }))
  expect not is_overloaded(plan_of(antennas, site: Site { ..test_site, allowance: 23.3 }))
}

test "an empty tower carries nothing" {
  expect peak_of(loads(plan_of([]))) == Peak { direction: 0, load: 0 }
}

test "the largest antenna in the strongest wind has a moment" {
  largest = Antenna { ..dish("Wall").at(on(:a, 150.0)), body: :panel(5.0, 5.0) }
  expect Wind { speed: 90, terrain: :shore }.moment_on(largest, 0) == 49_296_482
}
