// The ways to make room that are the engineer's to take: another arm, or a greater height.
import ./antenna { Antenna, Arm, Mount }
import ./clearance { is_clear }
import ./judge { Judge }
import ./load { Direction }
import ./surroundings { Surroundings }
import ./survey { Level, mount_at, steps_of, survey }
import ./tower { Height, Leg }

// What a newcomer would have, and the mount that would then head its table.
pub data Adjustment { arm: Arm, highest: Height, mount: Mount }

// Whether a mount would work if the newcomer had this arm and this highest height.
pub spec fn would_work_with(judge: Judge, arm: Arm, highest: Height, mount: Mount) -> Bool {
  judge.antenna.lowest <= mount.height <= highest
    and judge.can_carry(mount)
    and is_clear(judge.plan, judge.id, Antenna { ..judge.antenna, arm }, mount)
}

pub spec fn would_do(judge: Judge, arm: Arm, highest: Height) -> Bool {
  any leg: Leg {
    any level: Level { would_work_with(judge, arm, highest, mount_at(leg, level)) }
  }
}

// Of the arms at each 0.1 m that would do, the nearest to its own, or the shorter of two as near.
pub fn other_arm(judge: Judge) -> Adjustment? {
  antenna = judge.antenna
  surroundings = Surroundings.of(judge.plan, judge.id)

  // An arm makes no difference to the bracket or the load, so those are only checked once.
  hopeful = steps_of(judge.plan.site.tower)
    .filter(mount => antenna.lowest <= mount.height <= antenna.highest and judge.can_carry(mount))
  var arms = List.filled_by(29, index => Arm.units(20 + 10 * index))
  arms.sort_by(arm => ((arm - antenna.arm).abs(), arm))
  for arm in arms {
    refitted = Antenna { ..antenna, arm }
    if hopeful.any(mount => surroundings.leave_clear(refitted, mount)) {
      return with_first_mount(judge, arm, antenna.highest)
    }
  }

  none
}

// The least step above its highest height at which a leg would work.
pub fn greater_height(judge: Judge) -> Adjustment? {
  (antenna, tower) = (judge.antenna, judge.plan.site.tower)
  surroundings = Surroundings.of(judge.plan, judge.id)
  for level in antenna.highest.units / 10 + 1..=tower.height.units / 10 {
    for leg in tower.legs() {
      mount = mount_at(leg, level)
      if judge.can_carry(mount) and surroundings.leave_clear(antenna, mount) {
        return with_first_mount(judge, antenna.arm, mount.height)
      }
    }
  }

  none
}

// Makes the change in a copy of the plan, and reads the first row of the table that it gives.
fn with_first_mount(judge: Judge, arm: Arm, highest: Height) -> Adjustment {
  var plan = copy judge.plan
  plan.adjust(judge.id, arm, highest, judge.antenna.mount) catch _ {
    panic("a newcomer's bracket has room where it is")
  }

  adjusted = Judge.of(plan, judge.id) else panic("adjusting doesn't remove an antenna")
  first = survey(adjusted).suggestions.first() else panic("a step was found to work")
  Adjustment { arm, highest, mount: first.mount }
}
