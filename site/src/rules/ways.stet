// What would make room for a newcomer that's stuck. Each way is one change, with all else as it is.
import ./adjusting { Adjustment, greater_height, is_least_height, is_nearest_arm, other_arm }
import ./antenna { Antenna }
import ./judge { Judge, works }
import ./openings { Openings, is_least_allowance, no_grant_changes_nothing }
import ./removals { Removals, are_the_removals, removals }
import ./site { Allowance }
import ./survey { has_mount }

pub data Ways { arm: Adjustment?, height: Adjustment?, removals: Removals?, allowance: Allowance? }

pub fn Ways.is_empty(self) -> Bool {
  @arm is none and @height is none and @removals is none and @allowance is none
}

// This is none unless it's a newcomer that has no workable mount, and doesn't work where it is.
pub fn ways(judge: Judge) -> Ways? {
  spec is_stuck =
    judge.antenna.status == :newcomer and not has_mount(judge) and not works(judge.plan, judge.id)
  claim (result is not none) == is_stuck

  // Each of these says that the way is true, and that it's only none where there's no such way.
  claim if result is some(found) {
    is_nearest_arm(found.arm, judge)
      and is_least_height(found.height, judge)
      and are_the_removals(found.removals, judge)
      and is_least_allowance(found.allowance, judge)
  }

  proof no_grant_changes_nothing(judge)
  prove judge.antenna.mount is none
    or Antenna { ..judge.antenna, mount: judge.antenna.mount } == judge.antenna
  if judge.antenna.status != :newcomer { return none }
  if judge.antenna.mount is some(mount) and judge.verdict(mount) == :workable { return none }
  openings = Openings.of(judge)
  if openings.would_do([]) { return none }
  Ways {
    arm: other_arm(judge),
    height: greater_height(judge),
    removals: removals(openings),
    allowance: openings.least_allowance(),
  }
}
