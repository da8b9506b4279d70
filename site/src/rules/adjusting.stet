// The ways to make room that are the engineer's to take: another arm, or a greater height.
import ./antenna { Antenna, Arm, Mount }
import ./clearance { is_clear }
import ./footprint { footprint }
import ./judge { Judge, works }
import ./load { Direction, is_within_allowance, load_after, load_from }
import ./plan { Id, Plan }
import ./step { height_of, is_step, is_whole_tenths, level_under, stepped_arms, steps_at, steps_of }
import ./surroundings { Surroundings }
import ./survey { has_mount, survey }
import ./tower { Height }

// What a newcomer would have, and the mount that would then head its table.
pub data Adjustment { arm: Arm, highest: Height, mount: Mount }

// Whether a mount would work if the newcomer had this arm and this highest height.
pub spec fn would_work_with(judge: Judge, arm: Arm, highest: Height, mount: Mount) -> Bool {
  judge.antenna.lowest <= mount.height <= highest
    and judge.can_carry(mount)
    and is_clear(judge.plan, judge.id, Antenna { ..judge.antenna, arm }, mount)
}

pub spec fn would_do(judge: Judge, arm: Arm, highest: Height) -> Bool {
  any mount: Mount {
    is_step(mount) and would_work_with(judge, arm, highest, mount)
  }
}

pub spec fn Adjustment.is_true_of(self, judge: Judge) -> Bool {
  is_step(@mount) and would_work_with(judge, @arm, @highest, @mount)
}

pub spec fn is_nearest_arm(found: Adjustment?, judge: Judge) -> Bool {
  own = judge.antenna
  is_true = if found is some(way) {
    way.is_true_of(judge) and is_whole_tenths(way.arm) and way.highest == own.highest
  } else {
    true
  }

  is_true and every arm: Arm {
    if is_whole_tenths(arm) and would_do(judge, arm, own.highest) {
      found is some(way) and comes_first(way.arm, arm, own.arm)
    }
  }
}

spec fn comes_first(arm: Arm, other: Arm, own: Arm) -> Bool {
  (near, far) = ((arm.units - own.units).abs(), (other.units - own.units).abs())
  near < far or (near == far and arm <= other)
}

// Of the arms at each 0.1 m that would do, the nearest to its own, or the shorter of two as near.
pub fn other_arm(judge: Judge) -> Adjustment? {
  claim is_nearest_arm(result, judge)

  antenna = judge.antenna
  surroundings = Surroundings.of(judge.plan, judge.id)

  // An arm makes no difference to the bracket or the load, so those are only checked once.
  hopeful = steps_of(judge.plan.site.tower)
    .filter(mount => antenna.lowest <= mount.height <= antenna.highest and judge.can_carry(mount))
  var arms = stepped_arms()
  arms.sort_by(arm => ((arm.units - antenna.arm.units).abs(), arm.units))
  prove every arm: Arm { arms.has(arm) == is_whole_tenths(arm) }
  prove every mount: Mount {
    hopeful.has(mount)
      == (is_step(mount)
        and antenna.lowest <= mount.height <= antenna.highest
        and judge.can_carry(mount))
  }

  for at, arm in arms {
    invariant every tried in arms[..at] { not would_do(judge, tried, antenna.highest) }

    refitted = Antenna { ..antenna, arm }
    if hopeful.any(mount => surroundings.leave_clear(refitted, mount)) {
      return with_first_mount(judge, arm, antenna.highest)
    }
  }

  none
}

pub spec fn is_least_height(found: Adjustment?, judge: Judge) -> Bool {
  own = judge.antenna
  way = found else return every highest: Height { not would_do(judge, own.arm, highest) }
  way.is_true_of(judge)
    and way.arm == own.arm
    and way.highest > own.highest
    and is_whole_tenths(way.highest)
    and every highest: Height {
      way.highest <= highest or not would_do(judge, own.arm, highest)
    }
}

// The least step above its highest height at which a leg would work.
pub fn greater_height(judge: Judge) -> Adjustment? {
  claim has_mount(judge) or is_least_height(result, judge)

  (antenna, tower) = (judge.antenna, judge.plan.site.tower)
  surroundings = Surroundings.of(judge.plan, judge.id)
  prove Antenna { ..antenna, arm: antenna.arm } == antenna
  for level in level_under(antenna.highest) + 1..level_under(tower.height) + 1 {
    invariant every mount: Mount {
      if is_step(mount) and antenna.highest < mount.height and level_under(mount.height) < level {
        not (judge.can_carry(mount) and is_clear(judge.plan, judge.id, antenna, mount))
      }
    }

    mounts = steps_at(tower, level)
    if mounts.any(mount => judge.can_carry(mount) and surroundings.leave_clear(antenna, mount)) {
      return with_first_mount(judge, antenna.arm, height_of(level))
    }
  }

  none
}

// Makes the change in a copy of the plan, and reads the first row of the table that it gives.
fn with_first_mount(judge: Judge, arm: Arm, highest: Height) -> Adjustment {
  claim result.arm == arm and result.highest == highest and result.is_true_of(judge)

  var plan = copy judge.plan
  plan.adjust(judge.id, arm, highest, judge.antenna.mount) catch _ {
    panic("a newcomer's bracket has room where it is")
  }

  adjusted = Judge.of(plan, judge.id) else panic("adjusting doesn't remove an antenna")
  proof adjustment_comes_true(judge, adjusted, arm, highest)
  mount = survey(adjusted).first_mount() else panic("a step was found to work")
  Adjustment { arm, highest, mount }
}

// Once a newcomer has been given an arm and a highest height, the mounts that work are just those
// that were foreseen.
pub proof fn adjustment_comes_true(before: Judge, after: Judge, arm: Arm, highest: Height) {
  require before.antenna.lowest <= highest, after.id == before.id

  spec adjusted = Antenna { ..before.antenna, arm, highest }

  require after.plan.is_like(before.plan, before.id, adjusted)

  claim every mount: Mount {
    after.would_work(mount) == would_work_with(before, arm, highest, mount)
  }

  claim has_mount(after) == would_do(before, arm, highest)

  prove after.antenna == adjusted
  prove every id: Id {
    id == before.id or after.plan.antennas.get(id) == before.plan.antennas.get(id)
  }

  prove every direction: Direction {
    every mount: Mount {
      after.load_with(mount, direction) == before.load_with(mount, direction)
    }
  } by {
    load_after(before.plan, after.plan, before.id, adjusted, direction)
  }
}

// `Plan.adjust` never refuses a way that's true. After it the newcomer works, any other that worked
// still does, and nothing has been turned.
pub proof fn using_a_way_spoils_nothing(judge: Judge, way: Adjustment, after: Plan, other_id: Id) {
  require way.is_true_of(judge)

  spec used = Antenna { ..judge.antenna, arm: way.arm, highest: way.highest, mount: way.mount }
  claim judge.plan.has_room(judge.id, used)
  claim if after.is_like(judge.plan, judge.id, used) {
    works(after, judge.id)
      and (works(after, other_id) or not works(judge.plan, other_id))
      and after.keeps_aims_of(judge.plan)
  }

  if after.is_like(judge.plan, judge.id, used) {
    prove after.antennas.get(judge.id) == used
    prove every id: Id {
      id == judge.id or after.antennas.get(id) == judge.plan.antennas.get(id)
    }

    prove every direction: Direction {
      load_from(after, direction) == judge.load_with(way.mount, direction)
    } by {
      load_after(judge.plan, after, judge.id, used, direction)
    }

    prove every mount: Mount {
      identical(
        footprint(after.site.tower, used, mount),
        footprint(after.site.tower, Antenna { ..judge.antenna, arm: way.arm }, mount),
      )
    }

    prove is_within_allowance(after)
    prove is_clear(after, judge.id, used, way.mount)
    prove works(after, judge.id)
    prove after.keeps_aims_of(judge.plan)
    if after.antennas.get(other_id) is some(other) {
      clearance.clearance_is_mutual(after.site.tower, used, other)
    }
  }
}
