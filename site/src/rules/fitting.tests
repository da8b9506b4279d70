import ./antenna { Antenna }
import ./clearance { obstructions }
import ./fixtures { dish, on, plan_of, square_tower, test_site }
import ./load { is_overloaded }
import ./site { Allowance, Site }
import ./tower { Tower }
import ./units { Bearing }

test "the largest newcomer gets the first choice, and one that can't fit stays down" {
  small = Antenna { ..dish("Small").at(on(:a, 20.0)), lowest: 20.0, highest: 20.0 }
  large = Antenna { ..small, name: "Large", body: :dish(1.2), mount: none }

  // At 20 m they add 23.2 and 33.4 kN·m, so there's only enough allowance for one.
  var plan = plan_of([small, large], site: Site { ..test_site, allowance: 40.0 })
  expect fit_all(edit plan) == [1]
  expect plan.antennas.values().map(antenna => antenna.mount) == [none, on(:a, 20.0)]
}

type Tenths = Int where 10 <= it <= 100

test "a later newcomer never spoils an earlier one, and none is turned" (
  bearings: [Bearing; 4],
  allowance: Tenths,
) {
  tower = Tower { ..square_tower, height: 6.0, taper_end: 6.0 }
  site = Site { ..test_site, tower, allowance: Allowance.units(allowance) }
  var plan = plan_of(bearings.map(bearing => dish("New", bearing: bearing)), site: site)
  left_over = fit_all(edit plan)
  expect not is_overloaded(plan)
  for id, antenna in plan.antennas {
    expect antenna.bearing == bearings[id - 1] and left_over.has(id) == (antenna.mount is none)
    if antenna.mount is some(mount) { expect obstructions(plan, id, antenna, mount) == [] }
  }
}
