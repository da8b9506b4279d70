// The steps that the tower's owner could make work, by removals or by more allowance.
import ./antenna { Antenna, Mount }
import ./clearance { is_clear_alone, is_clear_of }
import ./footprint { footprint }
import ./judge { Judge }
import ./load {
  Direction, direction_count, is_left_after, load_of, load_without, loads_of, peak_of,
}
import ./plan { Id, Plan }
import ./site { Allowance, Site, allowance_for }
import ./step { is_step, steps_of }
import ./surroundings { Surroundings }
import ./survey { has_mount }

// Whether a mount would suit the newcomer if it had the tower to itself, whatever the load.
spec fn suits_bare_tower(judge: Judge, mount: Mount) -> Bool {
  tower = judge.plan.site.tower
  judge.antenna.lowest <= mount.height <= judge.antenna.highest
    and judge.antenna.at(mount).fits(tower)
    and is_clear_alone(tower, footprint(tower, judge.antenna, mount))
}

// Whether another antenna has some of that length of the leg, or wouldn't be clear of the newcomer.
spec fn blocks(judge: Judge, mount: Mount, id: Id) -> Bool {
  other = judge.plan.antennas.get(id) else return false
  id != judge.id
    and (judge.antenna.at(mount).shares_leg_with(other)
      or not is_clear_of(judge.plan.site.tower, judge.antenna, mount, other))
}

spec fn would_work_if(judge: Judge, gone: [Id], allowance: Allowance, mount: Mount) -> Bool {
  suits_bare_tower(judge, mount)
    and every id: Id { gone.has(id) or not blocks(judge, mount, id) }
    and every direction: Direction {
      judge.load_with(mount, direction) - load_of(judge.plan, gone, direction)
        <= allowance.units * 100
    }
}

// Whether the newcomer would have a mount with these antennas gone, and with this allowance.
pub spec fn has_mount_if(judge: Judge, gone: [Id], allowance: Allowance) -> Bool {
  any mount: Mount {
    is_step(mount) and would_work_if(judge, gone, allowance, mount)
  }
}

pub spec fn await_removal(plan: Plan, ids: [Id]) -> Bool {
  every id in ids { plan.antennas.get(id)?.status == :leaving }
}

// A step with nothing against it but the load, and `blockers`, which all await removal. `loads` has
// the whole tower's load from each direction, with the newcomer there and nothing removed.
pub data Opening { mount: Mount, blockers: List<Id>, loads: List<Int> }

spec fn Opening.is_true_of(self, judge: Judge) -> Bool {
  suits_bare_tower(judge, @mount)
    and every id: Id { @blockers.has(id) == blocks(judge, @mount, id) }
    and @loads.size == direction_count
    and every direction: Direction { @loads[direction] == judge.load_with(@mount, direction) }
}

spec fn is_opening(judge: Judge, mount: Mount) -> Bool {
  suits_bare_tower(judge, mount) and every id: Id {
    judge.plan.antennas.get(id)?.status == :leaving or not blocks(judge, mount, id)
  }
}

// The openings are in order of height.
pub type Openings { pub readonly judge: Judge, pub readonly all: List<Opening> }
  claim every it in @all { is_step(it.mount) and it.is_true_of(@judge) }
  claim every mount: Mount {
    if is_step(mount) and is_opening(@judge, mount) {
      any it in @all { it.mount == mount }
    }
  }

pub fn Openings.of(judge: Judge) -> Openings {
  claim identical(result.judge, judge)

  surroundings = Surroundings.of(judge.plan, judge.id)
  var all = List<Opening>()
  steps = steps_of(judge.plan.site.tower)
  for at, mount in steps {
    invariant every done in steps[..at] {
      if is_opening(judge, done) {
        any it in all { it.mount == done }
      }
    }

    if opening_at(judge, surroundings, mount) is some(opening) { all.push(opening) }
  }

  Openings { judge, all }
}

fn opening_at(judge: Judge, surroundings: Surroundings, mount: Mount) -> Opening? {
  proved require identical(surroundings.plan, judge.plan) and surroundings.id == judge.id
  claim (result is not none) == is_opening(judge, mount)
  claim if result is some(it) { it.mount == mount and it.is_true_of(judge) }

  (plan, moved) = (judge.plan, judge.antenna.at(mount))
  if not (moved.lowest <= mount.height <= moved.highest and moved.fits(plan.site.tower)) {
    return none
  }

  in_beams = try surroundings.obstructors(judge.antenna, mount)
  var blockers = List<Id>()
  for id, other in plan.antennas {
    invariant every it: Id {
      blockers.has(it) == (not _rest.has(it) and blocks(judge, mount, it))
    }

    invariant await_removal(plan, blockers)

    prove blocks(judge, mount, id)
      == (id != judge.id and (in_beams.has(id) or moved.shares_leg_with(other)))
    if id != judge.id and (in_beams.has(id) or moved.shares_leg_with(other)) {
      if other.status != :leaving { return none }
      blockers.push(id)
    }
  }

  Opening { mount, blockers, loads: judge.loads_with(mount) }
}

// Whether the newcomer would have a mount once these antennas had gone.
pub fn Openings.would_do(self, gone: [Id]) -> Bool {
  claim if await_removal(@judge.plan, gone) {
    result == has_mount_if(@judge, gone, @judge.plan.site.allowance)
  }

  freed = loads_of(@judge.plan, gone)
  site = @judge.plan.site
  for at, opening in @all {
    invariant every done in @all[..at] {
      not would_work_if(@judge, gone, site.allowance, done.mount)
    }

    is_open = opening.blockers.all(id => gone.has(id)) and every direction in 0..direction_count {
      opening.loads[direction] - freed[direction] <= site.limit()
    }

    prove is_open == would_work_if(@judge, gone, site.allowance, opening.mount)
    if is_open { return true }
  }

  prove every mount: Mount {
    if await_removal(@judge.plan, gone) and would_work_if(@judge, gone, site.allowance, mount) {
      is_opening(@judge, mount)
    }
  }

  false
}

pub spec fn is_least_allowance(found: Allowance?, judge: Judge) -> Bool {
  every allowance: Allowance {
    has_mount_if(judge, [], allowance) == (found is some(least) and least <= allowance)
  }
}

// The least allowance that would give the newcomer a mount, unless that's more than a site can
// have.
pub fn Openings.least_allowance(self) -> Allowance? {
  claim is_least_allowance(result, @judge)

  prove every direction: Direction { load_of(@judge.plan, [], direction) == 0 }
  prove every mount: Mount {
    every allowance: Allowance {
      if would_work_if(@judge, [], allowance, mount) { is_opening(@judge, mount) }
    }
  }

  var least: Int? = none
  for at, opening in @all {
    invariant every allowance: Allowance {
      (least is some(load) and load <= allowance.units * 100)
        == any done in @all[..at] { would_work_if(@judge, [], allowance, done.mount) }
    }

    peak = peak_of(opening.loads).load
    prove opening.blockers.is_empty() or blocks(@judge, opening.mount, opening.blockers[0])
    prove any direction: Direction { peak == @judge.load_with(opening.mount, direction) }
    prove every allowance: Allowance {
      would_work_if(@judge, [], allowance, opening.mount)
        == (opening.blockers.is_empty() and peak <= allowance.units * 100)
    }

    if opening.blockers.is_empty() { least = min(peak, least else peak) }
  }

  allowance_for(try least)
}

// Once some antennas have been deleted or the allowance has been changed, the newcomer has a mount
// just if that was foreseen.
pub proof fn grant_comes_true(before: Judge, after: Judge, gone: [Id]) {
  spec allowance = after.plan.site.allowance

  require after.id == before.id, is_left_after(after.plan, before.plan, gone)
  require after.plan.site == Site { ..before.plan.site, allowance }

  claim has_mount(after) == has_mount_if(before, gone, allowance)

  prove every id: Id {
    after.plan.antennas.get(id) == if gone.has(id) { none } else { before.plan.antennas.get(id) }
  }

  prove after.antenna == before.antenna
  prove every direction: Direction {
    every mount: Mount {
      after.load_with(mount, direction)
        == before.load_with(mount, direction) - load_of(before.plan, gone, direction)
    }
  } by {
    load_without(before.plan, after.plan, gone, direction)
  }

  prove every mount: Mount {
    after.would_work(mount) == would_work_if(before, gone, allowance, mount)
  }
}

// With nothing granted, it has the mounts that it has now.
pub proof fn no_grant_changes_nothing(judge: Judge) {
  claim has_mount(judge) == has_mount_if(judge, [], judge.plan.site.allowance)

  grant_comes_true(judge, judge, [])
}

// Removing more never takes a mount away.
pub proof fn more_would_do_too(judge: Judge, fewer: [Id], more: [Id], allowance: Allowance) {
  require every id in fewer { more.has(id) }
  claim if has_mount_if(judge, fewer, allowance) { has_mount_if(judge, more, allowance) }

  prove every direction: Direction {
    load_of(judge.plan, fewer, direction) <= load_of(judge.plan, more, direction)
  }
}
