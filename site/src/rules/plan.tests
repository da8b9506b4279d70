import ./fixtures { dish, on, plan_of, square_tower, test_site }
import ./tower { Tower }

test "brackets may meet end to end, but not overlap by a centimetre" {
  var plan = plan_of([dish("Old").at(on(:a, 20.0)), dish("New")])
  expect plan.move(2, on(:a, 20.99)) fails :bracket_taken("Old")
  expect plan.move(2, on(:a, 19.01)) fails :bracket_taken("Old")
  plan.move(2, on(:a, 21.0))
  plan.move(2, on(:a, 19.0))
  plan.move(2, on(:b, 20.0))
}

test "an antenna can move a little, onto the length that it has just left" {
  var plan = plan_of([dish("New", bearing: 75).at(on(:a, 20.0))])
  plan.move(1, on(:a, 20.1))
  expect plan.antennas.get(1) == dish("New", bearing: 75).at(on(:a, 20.1))
}

test "equipment awaiting removal keeps its bracket until it's removed" {
  leaving = Antenna { ..dish("Old").at(on(:a, 20.0)), status: :leaving }
  var plan = plan_of([leaving, dish("New")])
  expect plan.move(2, on(:a, 20.0)) fails :bracket_taken("Old")
  expect plan.move(1, none) fails :not_a_newcomer
  plan.remove(1)
  plan.move(2, on(:a, 20.0))
}

test "a bracket can't hang off either end of a leg" {
  var plan = plan_of([dish("New")])
  expect plan.move(1, on(:a, 0.49)) fails :off_the_tower
  expect plan.move(1, on(:a, 39.51)) fails :off_the_tower
  plan.move(1, on(:a, 0.5))
  plan.move(1, on(:a, 39.5))
}

test "a longer bracket is refused if it would reach the next one" {
  var plan = plan_of([dish("Low").at(on(:a, 20.0)), dish("High").at(on(:a, 21.0))])
  longer = Antenna { ..dish("High").at(on(:a, 21.0)), bracket: 1.01 }
  expect plan.amend(2, longer) fails :bracket_taken("Low")
}

test "the tower can't lose the leg or the height that an antenna is on" {
  var plan = plan_of([dish("Top").at(on(:d, 35.0))])
  shorter = Tower { ..square_tower, height: 35.0, taper_end: 35.0 }
  for tower in [shorter, Tower { ..square_tower, shape: :triangular }] {
    expect plan.change_site(Site { ..test_site, tower }) fails :would_strand("Top")
  }
}

test "marking records a placed newcomer's step, in place of any earlier one" {
  installed = Antenna { ..dish("Old").at(on(:a, 20.0)), status: :installed }
  var plan = plan_of([dish("New"), installed])
  expect plan.mark_agreed(1) fails :not_placed
  expect plan.mark_agreed(2) fails :not_a_newcomer
  for mount in [on(:b, 33.0), on(:a, 30.1)] {
    plan.move(1, mount)
    plan.mark_agreed(1)
    expect plan.antennas.values() == [Antenna { ..dish("New"), mount, agreed: mount }, installed]
  }

  plan.move(1, on(:a, 30.25))
  expect plan.mark_agreed(1) fails :between_steps
  expect plan.antennas[1].agreed == on(:a, 30.1)
  plan.forget_agreed(1)
  expect plan.antennas.values() == [dish("New").at(on(:a, 30.25)), installed]
}

test "an agreed mount holds nothing back, and outlasts even its leg" {
  var plan = plan_of([Antenna { ..dish("New"), agreed: on(:d, 35.0) }, dish("Other")])
  plan.move(2, on(:d, 35.0))
  plan.move(2, none)
  plan.change_site(Site { ..test_site, tower: Tower { ..square_tower, shape: :triangular } })
  expect plan.antennas[1].agreed == on(:d, 35.0)
  expect json.try_decode<Plan>(json.encode(plan)) == plan
}

// This was saved before there were agreed mounts.
const older_plan = `{"site":{"name":"Test site","tower":{"shape":"square","height":40.00,"base_width":2.00,"top_width":2.00,"taper_end":40.00,"leg_a_bearing":0},"wind":{"speed":40,"terrain":"open"},"allowance":1000.0,"ladder":"a","ground_run":5.00},"antennas":[[1,{"name":"New","operator":"Operator","status":"newcomer","body":{"dish":1.00},"bearing":0,"bracket":1.00,"arm":1.00,"lowest":0.00,"highest":150.00,"mount":{"leg":"b","height":33.00}}]],"next_id":2}`

test "an older plan opens with no agreed mount, and is saved as it was" {
  plan = json.decode<Plan>(older_plan)
  expect plan.antennas[1].agreed is none and json.encode(plan) == older_plan
}

test "a file is refused if its agreed mount is between steps, or isn't a newcomer's" {
  text = older_plan.replace(`"mount":`, `"agreed":{"leg":"a","height":30.20},"mount":`)
  expect json.decode<Plan>(text).antennas[1].agreed == on(:a, 30.2)
  (from, to) = each(("30.20", "30.25"), ("newcomer", "installed"))
  expect json.try_decode<Plan>(text.replace(from, to)) is none
}

type Gap = Int where 1 <= it <= 4
type Spare = Int where 0 <= it <= 2

test "with few ids to spare or none, an antenna is added after the rest, and the plan reads back" (
  deleted: [Gap],
  spare: Spare,
) {
  var plan = plan_of(List.filled_by(4, n => dish("Old {n}")))
  for id in deleted { plan.remove(id) }
  plan.next_id = Int.max_value() - spare
  for n in 0..4 {
    before = plan.antennas.values()
    plan.add(dish("New {n}"))
    expect plan.antennas.values() == before + [dish("New {n}")]
    expect json.try_decode<Plan>(json.encode(plan)) == plan
  }
}

test "any plan that's written reads back the same" (site: Site, antennas: [Antenna]) {
  var plan = Plan(site)
  for antenna in antennas {
    _ = plan.add(antenna) catch _ { continue }
  }

  expect json.try_decode<Plan>(json.encode(plan)) == plan
}
