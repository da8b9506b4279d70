// What would make room for a newcomer that's stuck. Each way is one change, with all else as it is.
import ./adjusting { Adjustment, greater_height, other_arm }
import ./judge { Judge }
import ./openings { Openings }
import ./removals { Removals, removals }
import ./site { Allowance }

pub data Ways { arm: Adjustment?, height: Adjustment?, removals: Removals?, allowance: Allowance? }

pub fn Ways.is_empty(self) -> Bool {
  @arm is none and @height is none and @removals is none and @allowance is none
}

// This is none unless it's a newcomer that has no workable mount, and doesn't work where it is.
pub fn ways(judge: Judge) -> Ways? {
  if judge.antenna.status != :newcomer { return none }
  if judge.antenna.mount is some(mount) and judge.verdict(mount) == :workable { return none }
  openings = Openings.of(judge)
  if openings.would_do([]) { return none }
  Ways {
    arm: other_arm(judge),
    height: greater_height(judge),
    removals: removals(openings),
    allowance: openings.least_allowance(),
  }
}
