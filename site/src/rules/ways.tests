import random
import ./antenna { Antenna, Arm, Body, Mount, Status }
import ./fixtures { dish, judge_of, new_dish, on, plan_of, square_tower, test_site }
import ./load { loads, peak_of }
import ./plan { Id, Plan }
import ./site { Site }
import ./step { level_under, mount_at }
import ./survey { survey }
import ./tower { Leg, Shape, Tower }
import ./units { Metres }

test "a newcomer isn't stuck if it has a mount, or works between two steps" {
  between = new_dish("Link", 0.6, lowest: 20.05, highest: 20.05)
  expect ways(judge_of([new_dish("Link", 0.6)])) is none
  expect ways(judge_of([between.at(on(:a, 20.05))])) is none
  expect ways(judge_of([between]))?.height?.highest == 20.1
}

// A slow model of the ways, which makes each change in a new plan and reads its table of mounts.
// The newcomer is the first antenna.
fn first_mount(site: Site, antennas: [Antenna]) -> Mount? {
  judge = Judge.of(plan_of(antennas, site: site), 1) else panic("the plan is empty")
  if judge.antenna.agreed is some(mount) and judge.verdict(mount) == :workable { return mount }
  survey(judge).suggestions.first()?.mount
}

fn adjusted(plan: Plan, arm: Arm, highest: Metres) -> Adjustment? {
  var antennas = plan.antennas.values()
  (antennas[0].arm, antennas[0].highest) = (arm, highest)
  Adjustment { arm, highest, mount: try first_mount(plan.site, antennas) }
}

fn model_arm(plan: Plan) -> Adjustment? {
  own = plan.antennas[1]
  for distance in 0..=280 {
    for units in [own.arm.units - distance, own.arm.units + distance] {
      if units % 10 != 0 or not (20 <= units <= 300) { continue }
      if adjusted(plan, Arm.units(units), own.highest) is some(found) { return found }
    }
  }

  none
}

fn model_height(plan: Plan) -> Adjustment? {
  own = plan.antennas[1]
  for units in 0..=plan.site.tower.height.units by 10 {
    if units <= own.highest.units { continue }
    if adjusted(plan, own.arm, Metres.units(units)) is some(found) { return found }
  }

  none
}

// Every set of the equipment awaiting removal that would do, each in the order entered.
fn model_sets(plan: Plan) -> List<List<Id>> {
  var sets: List<List<Id>> = [[]]
  for id, antenna in plan.antennas {
    if antenna.status == :leaving { sets = sets + sets.map(ids => ids + [id]) }
  }

  sets.filter(gone => {
    staying = plan.antennas.keys().filter(id => not gone.has(id)).map(id => plan.antennas[id])
    first_mount(plan.site, staying) is not none
  })
}

fn has_mount_with(plan: Plan, tenths: Int) -> Bool {
  site = Site { ..plan.site, allowance: Allowance.units(tenths) }
  first_mount(site, plan.antennas.values()) is not none
}

fn expect_as_in_model(plan: Plan, found: Ways) {
  expect found.arm == model_arm(plan)
  expect found.height == model_height(plan)
  sets = model_sets(plan)
  smallest = sets.map(ids => ids.size).min() else 0
  match found.removals {
    none => expect sets.is_empty()
    some(:any_of(ids)) =>
      expect smallest == 1 and ids == sets.filter(it => it.size == 1).map(it => it[0])
    some(:all_of(ids)) => {
      expect sets.has(ids) and smallest > 1 and (smallest > 3 or ids.size == smallest)
      expect sets.count(other => other.all(id => ids.has(id))) == 1
    }
  }

  match found.allowance {
    none => expect not has_mount_with(plan, 1_000_000)
    some(least) =>
      expect has_mount_with(plan, least.units) and not has_mount_with(plan, least.units - 1)
  }
}

// A short tower with one newcomer to fit among nine others, and an allowance near what they use.
fn crowded(seed: u32) -> Plan {
  var rng = random.new(seed)
  bodies = [Body.dish(0.3), :dish(0.6), :dish(0.9), :panel(0.3, 1.4)]
  shape = Shape.all[rng.below(2)]
  tower = Tower { ..square_tower, shape, height: 6.0, base_width: 3.0, taper_end: 6.0 }
  lowest = 100 + rng.below(300)
  newcomer = Antenna {
    ..dish("New", bearing: rng.below(360)),
    body: bodies[rng.below(4)],
    arm: Arm.units(20 + 5 * rng.below(30)),
    lowest: Metres.units(lowest),
    highest: Metres.units(lowest + rng.below(80)),
  }

  var plan = plan_of([newcomer], site: Site { ..test_site, tower })
  for status in [
    Status.leaving,
    :leaving,
    :installed,
    :leaving,
    :leaving,
    :newcomer,
    :leaving,
    :leaving,
    :installed,
  ] {
    mount = on(tower.legs()[rng.below(shape.leg_count)], Metres.units(50 + rng.below(500)))
    other = dish("Other", bearing: rng.below(360)).at(mount)
    _ = plan.add(Antenna { ..other, status, body: bodies[rng.below(4)], bracket: 0.6 }) catch _ {
      continue
    }
  }

  tenths = 1 + peak_of(loads(plan)).load * (40 + rng.below(100)) / 10_000
  plan.change_site(Site { ..plan.site, allowance: Allowance.units(tenths) }) catch _ {
    panic("the tower is the same")
  }

  // Sometimes it starts on the tower.
  _ = plan.move(1, on(Leg.all[rng.below(4)], Metres.units(rng.below(900)))) catch _ { return plan }
  plan
}

fn checked_ways(seed: u32) -> Ways? {
  plan = crowded(seed)
  judge = Judge.of(plan, 1) else panic("the plan is empty")
  works_now = judge.antenna.mount is some(mount) and judge.verdict(mount) == :workable
  found = ways(judge)
  expect (found is none) == (works_now or not survey(judge).suggestions.is_empty())
  if found is some(it) { expect_as_in_model(plan, it) }
  found
}

test "the ways are those that trying every change finds" (seed: u32) { _ = checked_ways(seed) }

test "a way's mount heads the table, whichever step has been agreed" (seed: u32) {
  var plan = crowded(seed)
  for leg in Leg.all {
    newcomer = plan.antennas[1]
    plan.amend(1, Antenna { ..newcomer, agreed: mount_at(leg, level_under(newcomer.highest)) })
    if Judge.of(plan, 1) is some(judge) and ways(judge) is some(found) {
      expect found.arm == model_arm(plan) and found.height == model_height(plan)
    }
  }
}

test "the towers that are compared with the model call for every kind of way" {
  set_time_limit(120s)
  found = List.filled_by(1000, seed => checked_ways(u32(seed))).filter_map(it => it)
  expect found.any(it => it.arm is not none) and found.any(it => it.height is not none)
  expect found.any(it => it.allowance is not none) and found.any(it => it.is_empty())
  expect found.any(it => it.removals is some(:any_of(ids)) and ids.size > 1)
  for size in 2..=4 {
    expect found.any(it => it.removals is some(:all_of(ids)) and ids.size == size)
  }
}
