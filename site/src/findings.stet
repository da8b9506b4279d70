// What the checks say about an antenna where it is now, in words.
import ./rules/antenna { Antenna, Mount }
import ./rules/clearance { Obstruction, is_clear, obstructions }
import ./rules/footprint { same_shape }
import ./rules/judge { Judge, works }
import ./rules/load {
  Direction, is_within_allowance, load_after, load_from, loads, peak_of, wind_from,
}
import ./rules/plan { Id, Plan }
import ./rules/step { Step }
import ./wording { degrees, kilonewton_metres, metres }

pub data Finding { is_fine: Bool, text: Text }

// Equipment that's already there is judged only by its clearance.
spec fn passes(plan: Plan, id: Id) -> Bool {
  antenna = plan.antennas.get(id) else return false
  mount = antenna.mount else return false
  if antenna.status == :newcomer { works(plan, id) } else { is_clear(plan, id, antenna, mount) }
}

// There are none for an antenna that's off the tower.
pub fn findings(plan: Plan, id: Id) -> List<Finding> {
  claim result.is_empty() == (plan.antennas.get(id)?.mount is none)
  claim result.is_empty() or result.all(finding => finding.is_fine) == passes(plan, id)

  antenna = plan.antennas.get(id) else return []
  mount = antenna.mount else return []
  var found = obstructions(plan, id, antenna, mount)
    .map(obstruction => Finding { is_fine: false, text: describe(plan, obstruction) })
  if found.is_empty() {
    found.push(Finding { is_fine: true, text: "Its beam is clear, and it blocks no other." })
  }

  if antenna.status == :newcomer {
    found.extend([height_finding(antenna, mount), load_finding(plan)])
  }

  found
}

fn describe(plan: Plan, obstruction: Obstruction) -> Text {
  match obstruction {
    :ground_in_beam => "The ground is in its beam."
    :steel_in_beam => "The tower's steel is in its beam."
    :own_arm_in_beam => "Its own arm is in its beam."
    :touches_steel => "It would strike the tower's steel."
    :beam_blocked_by(other) => "{mention(plan, other)} is in its beam."
    :blocks_beam_of(other) => "It's in the beam of {mention(plan, other)}."
    :touches(other) => "It would strike {mention(plan, other)}."
  }
}

fn mention(plan: Plan, id: Id) -> Text {
  antenna = plan.antennas[id]
  if antenna.status == :leaving { "{antenna.name} (awaiting removal)" } else { antenna.name }
}

fn height_finding(antenna: Antenna, mount: Mount) -> Finding {
  if mount.height < antenna.lowest {
    Finding { is_fine: false, text: "It's below its lowest height, {metres(antenna.lowest)}." }
  } else if mount.height > antenna.highest {
    Finding { is_fine: false, text: "It's above its highest height, {metres(antenna.highest)}." }
  } else {
    Finding { is_fine: true, text: "It's within its height range." }
  }
}

fn load_finding(plan: Plan) -> Finding {
  claim result.is_fine == is_within_allowance(plan)

  peak = peak_of(loads(plan))
  excess = peak.load - plan.site.limit()
  if excess <= 0 {
    return Finding { is_fine: true, text: "The load is within the allowance." }
  }

  Finding {
    is_fine: false,
    text: "The tower is {kilonewton_metres(excess)} over its allowance in a wind from {degrees(wind_from(peak.direction))}.",
  }
}

pub table Outcome | label: Str {
  unplaced        | "Not placed"
  faulty          | "Has a problem"
  sound           | "Works"
}

pub fn outcome(plan: Plan, id: Id) -> Outcome {
  claim (result == :unplaced) == (plan.antennas.get(id)?.mount is none)
  claim (result == :sound) == passes(plan, id)

  found = findings(plan, id)
  if found.is_empty() {
    :unplaced
  } else if found.all(finding => finding.is_fine) {
    :sound
  } else {
    :faulty
  }
}

// A newcomer's badge says "Works" just where the search for mounts would say "Workable".
pub proof fn badge_agrees_with_verdict(judge: Judge) {
  claim if judge.antenna.status == :newcomer
      and judge.antenna.mount is some(mount)
      and outcome(judge.plan, judge.id) returns badge
      and judge.verdict(mount) returns verdict {
    (badge == :sound) == (verdict == :workable)
  }

  if judge.antenna.mount is some(mount) {
    prove judge.antenna.at(mount) == judge.antenna
    prove judge.would_work(mount) == works(judge.plan, judge.id)
  }
}

// Marking or forgetting an agreed mount changes no antenna's mount, bearing or badge, and no load.
pub proof fn agreeing_changes_nothing(
  before: Plan,
  after: Plan,
  marked_id: Id,
  agreed: Step?,
  id: Id,
) {
  require before.antennas.get(marked_id)?.status == :newcomer

  spec marked = Antenna { ..before.antennas[marked_id], agreed }

  require after.is_like(before, marked_id, marked)

  claim after.antennas.get(id)?.mount == before.antennas.get(id)?.mount
  claim after.antennas.get(id)?.bearing == before.antennas.get(id)?.bearing
  claim every direction: Direction {
    load_from(after, direction) == load_from(before, direction)
  } by {
    load_after(before, after, marked_id, marked, direction)
  }

  claim if outcome(before, id) returns was and outcome(after, id) returns now { now == was }

  same_shape(before.site.tower, before.antennas[marked_id], marked)
}
