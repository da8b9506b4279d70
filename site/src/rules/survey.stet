// Tries a newcomer at every step of every leg, and suggests the mounts that work.
import ./antenna { Antenna, Mount }
import ./cable { cable_length }
import ./clearance
import ./judge { Judge, Verdict }
import ./load { Direction, peak_of }
import ./plan { Id }
import ./step { Level, height_of, is_step, level_under, mount_at }
import ./tower { Leg }
import ./units { Metres }

pub spec fn has_mount(judge: Judge) -> Bool {
  any mount: Mount { is_step(mount) and judge.would_work(mount) }
}

// An unbroken run of levels on one leg that all get the same verdict.
pub data Stretch { leg: Leg, first: Level, last: Level, verdict: Verdict } where first <= last

spec fn is_true_of(stretch: Stretch, judge: Judge) -> Bool {
  every level in stretch.first..=stretch.last {
    (stretch.verdict == :workable) == judge.would_work(mount_at(stretch.leg, level))
  }
}

spec fn is_covered(stretches: [Stretch], leg: Leg, level: Int) -> Bool {
  any stretch in stretches {
    stretch.leg == leg and stretch.first <= level <= stretch.last
  }
}

// The stretches of one leg, from the ground to the top.
pub fn stretches(judge: Judge, leg: Leg) -> List<Stretch> {
  claim every stretch in result { stretch.leg == leg and is_true_of(stretch, judge) }

  // No level is skipped.
  claim every level in 0..=level_under(judge.plan.site.tower.height) {
    is_covered(result, leg, level)
  }

  claim result.first()?.first == 0
    and result.last()?.last == level_under(judge.plan.site.tower.height)
  claim every index in 1..result.size { result[index].first == result[index - 1].last + 1 }

  var found = List<Stretch>()
  var current = Stretch { leg, first: 0, last: 0, verdict: judge.verdict(mount_at(leg, 0)) }
  for level in 1..=level_under(judge.plan.site.tower.height) {
    invariant current.last == level - 1

    verdict = judge.verdict(mount_at(leg, level))
    if verdict == current.verdict {
      current.last = level
    } else {
      found.push(current)
      current = Stretch { leg, first: level, last: level, verdict }
    }
  }

  found.push(current)
  found
}

// The foot of a workable stretch, where both the load and the climb are least.
pub data Suggestion {
  mount: Mount,
  // Every level from the mount up to this height works too.
  up_to: Metres,
  cable: Int,
  // The whole tower's load in its worst wind, with the newcomer here.
  peak: Int,
}

pub spec fn is_sound(suggestion: Suggestion, judge: Judge) -> Bool {
  judge.would_work(suggestion.mount) and every level: Level {
    mount = mount_at(suggestion.mount.leg, level)
    if suggestion.mount.height <= mount.height <= suggestion.up_to { judge.would_work(mount) }
  }
}

pub type Survey {
  pub readonly stretches: List<Stretch>,
  pub readonly suggestions: List<Suggestion>,
  // The agreed mount alone, if it would work. It comes before the suggestions, and displaces none.
  pub readonly agreed: Suggestion?,
}

// The mount that heads the table.
pub fn Survey.first_mount(self) -> Mount? { (@agreed else try @suggestions.first()).mount }

// The owner's word doesn't outrank the checks, so an agreed mount only counts while it would work.
pub spec fn usable_agreed_mount(judge: Judge) -> Mount? {
  if judge.antenna.agreed is some(mount) and judge.would_work(mount) { mount } else { none }
}

// Whether a mount is in one of the stretches that are suggested.
pub spec fn Survey.offers(self, mount: Mount) -> Bool {
  any it in @suggestions {
    it.mount.leg == mount.leg and it.mount.height <= mount.height <= it.up_to
  }
}

// The suggestions are in order of load, and then of cable.
pub fn survey(judge: Judge) -> Survey {
  claim every suggestion in result.suggestions { is_sound(suggestion, judge) }
  claim every stretch in result.stretches { is_true_of(stretch, judge) }
  claim result.suggestions.size == result.stretches.count(stretch => stretch.verdict == :workable)

  claim every suggestion in result.suggestions { is_step(suggestion.mount) }
  claim result.suggestions.is_empty() == not has_mount(judge)

  claim result.agreed?.mount == usable_agreed_mount(judge)
  claim result.first_mount() == (usable_agreed_mount(judge) else result.suggestions.first()?.mount)

  // Whatever has been agreed, the table is never headed by a mount that wouldn't work.
  claim if result.first_mount() is some(mount) {
    is_step(mount) and judge.would_work(mount)
  } else {
    not has_mount(judge)
  }

  // Every step of every leg that works is offered, and no other.
  claim every leg: Leg {
    every level: Level {
      result.offers(mount_at(leg, level)) == judge.would_work(mount_at(leg, level))
    }
  }

  var all = List<Stretch>()
  legs = judge.plan.site.tower.legs()
  for at, leg in legs {
    invariant every stretch in all { is_true_of(stretch, judge) }
    invariant every done in legs[..at] {
      every level in 0..=level_under(judge.plan.site.tower.height) { is_covered(all, done, level) }
    }

    all.append(stretches(judge, leg))
  }

  var suggestions =
    all.filter(stretch => stretch.verdict == :workable).map(stretch => suggest(judge, stretch))
  suggestions.sort_by(suggestion => (suggestion.peak, suggestion.cable))
  found = Survey { stretches: all, suggestions, agreed: suggest_agreed(judge) }
  prove every stretch in found.stretches {
    stretch.verdict != :workable or found.suggestions.has(suggest(judge, stretch))
  }

  prove every leg: Leg {
    every level: Level {
      if judge.would_work(mount_at(leg, level)) { is_covered(found.stretches, leg, level) }
    }
  }

  prove every stretch in found.stretches {
    every level in stretch.first..=stretch.last {
      stretch.verdict != :workable or found.offers(mount_at(stretch.leg, level))
    }
  }

  prove every mount: Mount {
    if is_step(mount) and judge.would_work(mount) { not found.suggestions.is_empty() }
  } by {
    prove mount == mount_at(mount.leg, level_under(mount.height))
    prove is_covered(found.stretches, mount.leg, level_under(mount.height))
  }

  found
}

fn suggest(judge: Judge, stretch: Stretch) -> Suggestion {
  claim if stretch.verdict == :workable and is_true_of(stretch, judge) { is_sound(result, judge) }
  claim result.mount == mount_at(stretch.leg, stretch.first)
  claim result.up_to == height_of(stretch.last)

  mount = mount_at(stretch.leg, stretch.first)
  Suggestion {
    mount,
    up_to: height_of(stretch.last),
    cable: cable_length(judge.plan.site, judge.antenna, mount),
    peak: peak_of(judge.loads_with(mount)).load,
  }
}

fn suggest_agreed(judge: Judge) -> Suggestion? {
  claim result?.mount == usable_agreed_mount(judge)

  mount = try judge.antenna.agreed
  if judge.verdict(mount) != :workable { return none }
  level = level_under(mount.height)
  suggest(judge, Stretch { leg: mount.leg, first: level, last: level, verdict: :workable })
}

// Marking an antenna for removal changes nothing that's offered to a newcomer.
pub proof fn leaving_frees_no_mount(
  before: Judge,
  after: Judge,
  marked_id: Id,
  leg: Leg,
  level: Level,
) {
  require before.id == after.id, before.id != marked_id
  require before.plan.antennas.has(marked_id), before.plan.antennas[marked_id].mount is not none

  spec marked = Antenna { ..before.plan.antennas[marked_id], status: :leaving, agreed: none }

  require after.plan.is_like(before.plan, marked_id, marked)

  spec mount = mount_at(leg, level)
  claim after.would_work(mount) == before.would_work(mount)
  claim survey(after).offers(mount) == survey(before).offers(mount)

  prove after.antenna == before.antenna
  clearance.leaving_still_obstructs(
    before.plan, after.plan, marked_id, before.id, before.antenna, mount,
  )
  prove every direction: Direction {
    after.load_with(mount, direction) == before.load_with(mount, direction)
  } by {
    load.leaving_still_counts(before.plan, after.plan, marked_id, direction)
  }

  prove after.plan.has_room(before.id, before.antenna.at(mount))
    == before.plan.has_room(before.id, before.antenna.at(mount))
}
