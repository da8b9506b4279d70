import ./antenna { Antenna }
import ./clearance { obstructions }
import ./fixtures { Crowd, Storey, dish, on, plan_of, square_tower, test_site }
import ./load { is_overloaded }
import ./site { Allowance, Site }
import ./tower { Leg, Tower }
import ./units { Bearing, Metres }

test "the largest newcomer gets the first choice, unless a smaller one already works" {
  small = Antenna { ..dish("Small"), lowest: 20.0, highest: 20.0 }
  large = Antenna { ..small, name: "Large", body: :dish(1.2) }

  // At 20 m they add 23.2 and 33.4 kN·m, so there's only enough allowance for one.
  site = Site { ..test_site, allowance: 40.0 }
  var plan = plan_of([small, large], site: site)
  expect fit_all(edit plan) == [1]
  expect plan.antennas.values().map(antenna => antenna.mount) == [none, on(:a, 20.0)]

  plan = plan_of([small.at(on(:a, 20.0)), large], site: site)
  expect fit_all(edit plan) == [2]
  expect plan.antennas.values().map(antenna => antenna.mount) == [on(:a, 20.0), none]
}

test "where both arrangements keep a link and place as many, the fresh one is used" {
  small = Antenna { ..dish("Small").at(on(:a, 25.0)), lowest: 20.0 }
  huge = Antenna { ..dish("Huge"), body: :dish(2.4), lowest: 20.0 }
  var plan = plan_of([small, huge], site: Site { ..test_site, allowance: 40.0 })
  expect fit_all(edit plan) == [2]
  expect plan.antennas[1].mount == on(:a, 20.0)
}

test "where starting afresh would lose a link, it stays put and the rest are fitted round it" {
  // Small adds 30.4 kN·m where it is, Large would add 33.4, and Tiny 2.1.
  small = Antenna { ..dish("Small").at(on(:a, 25.0)), lowest: 20.0 }
  large = Antenna { ..dish("Large"), body: :dish(1.2), lowest: 20.0 }
  tiny = Antenna { ..dish("Tiny"), body: :dish(0.3), lowest: 20.0 }
  var plan = plan_of([small, large, tiny], site: Site { ..test_site, allowance: 40.0 })
  expect fit_all(edit plan) == [2]
  expect plan.antennas.values() == [small, large, tiny.at(on(:a, 20.0))]
}

test "a layout that works isn't given up for one that leaves a newcomer down" {
  // The small dish's link only works at 20 m, where old equipment has every leg but A.
  old_ones = [Leg.b, :c, :d].map(leg => Antenna {
    ..dish("Old", bearing: 90 * Int(leg)).at(on(leg, 20.0)),
    status: :installed,
  })

  small = Antenna { ..dish("Small").at(on(:a, 20.0)), lowest: 20.0, highest: 20.0 }
  large = Antenna { ..dish("Large").at(on(:a, 25.0)), body: :dish(1.2), lowest: 20.0 }
  var plan = plan_of([small, large] + old_ones)
  expect fit_all(edit plan) == []
  expect plan.antennas.values()[..2] == [small, large]

  // One that's still on the ground is fitted round them.
  id = plan.add(Antenna { ..dish("Late"), body: :dish(0.6), lowest: 30.0 })
  expect fit_all(edit plan) == []
  expect plan.antennas.values()[..2] == [small, large] and plan.antennas[id].mount == on(:a, 30.0)
}

test "a long panel is larger than a dish that's wider" {
  wide = Antenna { ..dish("Dish"), body: :dish(0.6), lowest: 20.0, highest: 20.0 }
  long = Antenna { ..wide, name: "Panel", body: :panel(0.3, 2.0) }
  var plan = plan_of([wide, long])
  expect fit_all(edit plan) == []
  expect plan.antennas[2].mount == on(:a, 20.0)
}

test "equipment awaiting removal keeps its place, and its share of the allowance" {
  // The old dish adds 23.2 kN·m, and so would a new one at 20 m. At 21 m it adds 24.6.
  leaving = Antenna { ..dish("Old").at(on(:a, 20.0)), status: :leaving }
  newcomer = Antenna { ..dish("New"), lowest: 20.0 }
  (allowance, expected): (Allowance, Mount?) = each((46.4, none), (46.5, on(:b, 20.0)))
  var plan = plan_of([leaving, newcomer], site: Site { ..test_site, allowance })
  expect fit_all(edit plan).is_empty() == (expected is not none)
  expect plan.antennas.values() == [leaving, Antenna { ..newcomer, mount: expected }]
}

test "on a crowded tower, only the newcomers move, and each ends up working or with no mount" (
  crowd: Crowd,
) {
  before = crowd.plan()
  var plan = copy before
  left_over = fit_all(edit plan)
  for id, antenna in plan.antennas {
    was = before.antennas[id]
    expect antenna
      == if was.status == :newcomer { Antenna { ..was, mount: antenna.mount } } else { was }
    if antenna.status != :newcomer { continue }
    expect left_over.has(id) == (antenna.mount is none)
    match antenna.mount {
      some(mount) => {
        expect obstructions(plan, id, antenna, mount) == [] and not is_overloaded(plan)
        expect 2.0 <= mount.height <= 6.5
      }
      none => expect Judge.of(plan, id).map(judge => survey(judge).suggestions.size) == 0
    }
  }
}

test "an agreed mount that wouldn't work is passed over, though its newcomer still goes first" {
  // Small would add 30.4 kN·m on its agreed mount, and adds 23.2 at 20 m.
  small = Antenna { ..dish("Small"), lowest: 20.0, agreed: on(:b, 25.0) }
  longer = Antenna { ..dish("Longer"), body: :panel(0.6, 1.8), lowest: 20.0 }
  mount = each(none, small.agreed)
  var plan =
    plan_of([longer, Antenna { ..small, mount }], site: Site { ..test_site, allowance: 30.0 })
  expect fit_all(edit plan) == [1]
  expect plan.antennas[2] == small.at(on(:a, 20.0))
}

test "of two with the same agreed mount, the larger gets it, unless the other works there" {
  small = Antenna { ..dish("Small"), lowest: 20.0, agreed: on(:a, 25.0) }
  large = Antenna { ..small, name: "Large", body: :dish(1.2) }
  var plan = plan_of([small, large])
  expect fit_all(edit plan) == []
  expect plan.antennas.values() == [small.at(on(:a, 20.0)), large.at(on(:a, 25.0))]

  plan = plan_of([small.at(on(:a, 25.0)), large])
  expect fit_all(edit plan) == []
  expect plan.antennas.values() == [small.at(on(:a, 25.0)), large.at(on(:a, 20.0))]
}

test "one that works away from its agreed mount stays away, if going back would lose a link" {
  // They add 23.2 kN·m each where they are, and the first would add 30.4 on its agreed mount.
  first = Antenna { ..dish("First").at(on(:a, 20.0)), lowest: 20.0, agreed: on(:a, 25.0) }
  second = Antenna { ..dish("Second").at(on(:b, 20.0)), lowest: 20.0 }
  var plan = plan_of([first, second], site: Site { ..test_site, allowance: 50.0 })
  expect fit_all(edit plan) == [] and plan.antennas.values() == [first, second]
}

// A slow model of Fit all, from the words of its rules.
fn model_works(plan: Plan, id: Id, mount: Mount?) -> Bool {
  mount is some(it) and Judge.of(plan, id)?.verdict(it) == :workable
}

fn model_arrangement(take plan: Plan, moving: [Id]) -> Plan {
  for id in moving {
    plan.move(id, none) catch _ { panic("the ground has room") }
  }

  bodies = Map.of(moving, id => (id, plan.antennas[id].body))
  by_size = moving.sorted_by(id => -bodies[id].width().units * bodies[id].length().units)
  marked = by_size.filter(id => plan.antennas[id].agreed is not none)
  for id in marked {
    agreed: Mount? = plan.antennas[id].agreed
    if model_works(plan, id, agreed) {
      plan.move(id, agreed) catch _ { panic("a workable mount has room") }
    }
  }

  for id in marked + by_size.filter(id => not marked.has(id)) {
    if plan.antennas[id].mount is not none { continue }
    judge = Judge.of(plan, id) else panic("it's in the plan")
    plan.move(id, survey(judge).suggestions.first()?.mount) catch _ {
      panic("a workable mount has room")
    }
  }

  plan
}

fn model_fit(plan: Plan) -> Plan {
  newcomers = plan.antennas.keys().filter(id => plan.antennas[id].status == :newcomer)
  working = newcomers.filter(id => model_works(plan, id, plan.antennas[id].mount))
  settled = working.filter(id => plan.antennas[id].mount == plan.antennas[id].agreed)
  fresh = model_arrangement(plan, newcomers.filter(id => not settled.has(id)))
  kept = model_arrangement(plan, newcomers.filter(id => not working.has(id)))
  placed = newcomers.filter(id => fresh.antennas[id].mount is not none)
  is_fresh_as_good = working.all(id => placed.has(id))
    and placed.size >= newcomers.count(id => kept.antennas[id].mount is not none)
  if is_fresh_as_good { fresh } else { kept }
}

type Mark = unmarked | where_it_is | elsewhere(Leg, Storey)

fn with_marks(crowd: Crowd, marks: [Mark]) -> Plan {
  var plan = crowd.plan()
  for at, id in plan.antennas.keys().filter(id => plan.antennas[id].status == :newcomer) {
    antenna = plan.antennas[id]
    agreed: Mount? = match marks[at] {
      :unmarked => none
      :where_it_is => antenna.mount
      :elsewhere(leg, storey) => on(leg, Metres.units(storey * 100))
    }

    plan.amend(id, Antenna { ..antenna, agreed })
  }

  plan
}

test "Fit all does as the model does, whatever has been agreed" (crowd: Crowd, marks: [Mark; 3]) {
  var plan = with_marks(crowd, marks)
  expected = model_fit(plan)
  _ = fit_all(edit plan)
  expect plan == expected
}

test "no newcomer loses its agreed mount to one that Fit all puts on a mount that wasn't agreed" (
  crowd: Crowd,
  places: [(Leg, Storey); 3],
) {
  before = with_marks(crowd, places.map(((leg, storey)) => Mark.elsewhere(leg, storey)))
  var plan = copy before
  _ = fit_all(edit plan)

  // These are off their agreed mounts, and weren't just left where they worked.
  displaced = plan.antennas.keys().filter(id => {
    (was, now) = (before.antennas[id], plan.antennas[id])
    is_left_alone = now.mount == was.mount and model_works(before, id, was.mount)
    now.status == :newcomer and now.mount != now.agreed and not is_left_alone
  })

  for id in displaced { plan.move(id, none) }
  for id in displaced { expect not model_works(plan, id, plan.antennas[id].agreed) }
}

type Tenths = Int where 10 <= it <= 100

test "a later newcomer never spoils an earlier one, and none is turned" (
  bearings: [Bearing; 4],
  allowance: Tenths,
) {
  tower = Tower { ..square_tower, height: 6.0, taper_end: 6.0 }
  site = Site { ..test_site, tower, allowance: Allowance.units(allowance) }
  var plan = plan_of(bearings.map(bearing => dish("New", bearing: bearing)), site: site)
  left_over = fit_all(edit plan)
  expect not is_overloaded(plan)
  for id, antenna in plan.antennas {
    expect antenna.bearing == bearings[id - 1] and left_over.has(id) == (antenna.mount is none)
    if antenna.mount is some(mount) { expect obstructions(plan, id, antenna, mount) == [] }
  }
}
