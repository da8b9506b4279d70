// Tries a newcomer at every tenth of a metre on every leg, and suggests the mounts that work.
import ./antenna { Mount }
import ./cable { cable_length }
import ./judge { Judge, Verdict }
import ./load { peak_of }
import ./tower { Leg }
import ./units { Metres }

// A height, as a count of tenths of a metre.
pub type Level = Int where 0 <= it <= 1500

pub fn mount_at(leg: Leg, level: Level) -> Mount { Mount { leg, height: Metres.units(level * 10) } }

// An unbroken run of levels on one leg that all get the same verdict.
pub data Stretch { leg: Leg, first: Level, last: Level, verdict: Verdict } where first <= last

spec fn is_true_of(stretch: Stretch, judge: Judge) -> Bool {
  every level in stretch.first..=stretch.last {
    (stretch.verdict == :workable) == judge.would_work(mount_at(stretch.leg, level))
  }
}

// The stretches of one leg, from the ground to the top.
pub fn stretches(judge: Judge, leg: Leg) -> List<Stretch> {
  claim every stretch in result { stretch.leg == leg and is_true_of(stretch, judge) }

  // No level is skipped.
  claim result.first()?.first == 0
    and result.last()?.last == judge.plan.site.tower.height.units / 10
  claim every index in 1..result.size { result[index].first == result[index - 1].last + 1 }

  var found = List<Stretch>()
  var current = Stretch { leg, first: 0, last: 0, verdict: judge.verdict(mount_at(leg, 0)) }
  for level in 1..=judge.plan.site.tower.height.units / 10 {
    invariant current.last == level - 1
    invariant current.first == if found.last() is some(previous) { previous.last + 1 } else { 0 }

    verdict = judge.verdict(mount_at(leg, level))
    if verdict == current.verdict {
      current.last = level
    } else {
      found.push(current)
      current = Stretch { leg, first: level, last: level, verdict }
    }
  }

  found.push(current)
  found
}

// The foot of a workable stretch, where both the load and the climb are least.
pub data Suggestion {
  mount: Mount,
  // Every level from the mount up to this height works too.
  up_to: Metres,
  cable: Int,
  // The whole tower's load in its worst wind, with the newcomer here.
  peak: Int,
}

spec fn is_sound(suggestion: Suggestion, judge: Judge) -> Bool {
  judge.would_work(suggestion.mount) and every level: Level {
    mount = mount_at(suggestion.mount.leg, level)
    if suggestion.mount.height <= mount.height <= suggestion.up_to { judge.would_work(mount) }
  }
}

pub type Survey {
  pub readonly stretches: List<Stretch>,
  pub readonly suggestions: List<Suggestion>,
}

// The suggestions are in order of load, and then of cable.
pub fn survey(judge: Judge) -> Survey {
  claim every suggestion in result.suggestions { is_sound(suggestion, judge) }
  claim every stretch in result.stretches { is_true_of(stretch, judge) }
  claim result.suggestions.size == result.stretches.count(stretch => stretch.verdict == :workable)

  var all = List<Stretch>()
  for leg in judge.plan.site.tower.legs() {
    invariant every stretch in all { is_true_of(stretch, judge) }

    all.append(stretches(judge, leg))
  }

  var suggestions =
    all.filter(stretch => stretch.verdict == :workable).map(stretch => suggest(judge, stretch))
  suggestions.sort_by(suggestion => (suggestion.peak, suggestion.cable))
  Survey { stretches: all, suggestions }
}

fn suggest(judge: Judge, stretch: Stretch) -> Suggestion {
  claim if stretch.verdict == :workable and is_true_of(stretch, judge) { is_sound(result, judge) }

  mount = mount_at(stretch.leg, stretch.first)
  Suggestion {
    mount,
    up_to: mount_at(stretch.leg, stretch.last).height,
    cable: cable_length(judge.plan.site, judge.antenna, mount),
    peak: peak_of(judge.loads_with(mount)).load,
  }
}
