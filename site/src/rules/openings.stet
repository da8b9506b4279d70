// The steps that the tower's owner could make work, by removals or by more allowance.
import ./antenna { Mount }
import ./clearance { is_clear_of }
import ./judge { Judge }
import ./load { Direction, direction_count, loads_of, peak_of }
import ./plan { Id }
import ./site { Allowance, allowance_for }
import ./surroundings { Surroundings, misses_site }
import ./survey { Level, mount_at, steps_of }

// A step with nothing against it but the load, and `blockers`, which all await removal. `loads` has
// the whole tower's load from each direction, with the newcomer there and nothing removed.
pub data Opening { mount: Mount, blockers: List<Id>, loads: List<Int> }

pub type Openings { pub readonly judge: Judge, pub readonly all: List<Opening> }

// They're in order of height.
pub fn Openings.of(judge: Judge) -> Openings {
  surroundings = Surroundings.of(judge.plan, judge.id)
  all = steps_of(judge.plan.site.tower).filter_map(it => opening_at(judge, surroundings, it))
  Openings { judge, all }
}

fn opening_at(judge: Judge, surroundings: Surroundings, mount: Mount) -> Opening? {
  (plan, moved) = (judge.plan, judge.antenna.at(mount))
  if not (moved.lowest <= mount.height <= moved.highest and moved.fits(plan.site.tower)) {
    return none
  }

  in_beams = try surroundings.obstructors(judge.antenna, mount)
  var blockers = List<Id>()
  for id, other in plan.antennas {
    if id != judge.id and (in_beams.has(id) or moved.shares_leg_with(other)) {
      if other.status != :leaving { return none }
      blockers.push(id)
    }
  }

  Opening { mount, blockers, loads: judge.loads_with(mount) }
}

// Whether the newcomer would have a mount once these antennas had gone.
pub fn Openings.would_do(self, gone: [Id]) -> Bool {
  freed = loads_of(@judge.plan, gone)
  limit = @judge.plan.site.limit()
  @all.any(
    opening => opening.blockers.all(id => gone.has(id)) and every direction in 0..direction_count {
      opening.loads[direction] - freed[direction] <= limit
    }
  )
}

// The least allowance that would give the newcomer a mount, unless that's more than a site can
// have.
pub fn Openings.least_allowance(self) -> Allowance? {
  peaks = @all.filter(it => it.blockers.is_empty()).map(it => peak_of(it.loads).load)
  allowance_for(try peaks.min())
}
