// Places all of the newcomers at once.
import ./antenna { Antenna, Mount }
import ./judge { Judge, verdict_comes_true, working_mount_spoils_nothing, works }
import ./load { Direction, load_after, load_from }
import ./plan { Id, Plan }
import ./step { Level, mount_at }
import ./survey { survey }
import ./tower { Leg }

// Finds every newcomer a mount, and returns those that got none. Those that work on their agreed
// mounts stay there. With the rest it starts afresh, unless that would leave down one that works
// now, or leaving those that work where they are would place more. It tries no other arrangements,
// so it may miss one that would fit them all.
pub fn fit_all(edit plan: Plan) -> List<Id> {
  claim succeeds and only_moves_newcomers(old plan, plan)
  claim plan.keeps_aims_of(old plan)

  // It names just those that it leaves down, once each, and no step of any leg would work for them.
  claim if succeeds {
    every id: Id { result.has(id) == is_on_the_ground(plan, id) }
  }

  claim if succeeds {
    every id in result { has_nowhere_to_go(plan, id) }
  }

  claim if succeeds { has_no_repeats(result) }

  // Every newcomer that worked beforehand still does, though it may have been moved.
  claim every id: Id {
    if is_newcomer(old plan, id) and works(old plan, id) { works(plan, id) }
  }

  // One that worked on its agreed mount is still there.
  claim every id, was in old plan.antennas {
    if was.agreed is some(mount) and was.mount == mount and works(old plan, id) {
      plan.antennas.get(id)?.mount == mount
    }
  }

  // A later newcomer never spoils an earlier one.
  claim every id, antenna in plan.antennas {
    if antenna.status == :newcomer and antenna.mount is not none { works(plan, id) }
  }

  newcomers = in_fitting_order(plan)
  var afresh = copy plan
  left_over = refit(edit afresh, newcomers.filter(id => not is_settled(plan, id)))
  if not left_over.is_empty() {
    loses_a_link = left_over.any(id => is_working(plan, id))
    not_working = newcomers.filter(id => not is_working(plan, id))
    still_left = refit(edit plan, not_working)
    if loses_a_link or still_left.size < left_over.size { return still_left }
  }

  plan = afresh
  left_over
}

// The newcomers that have an agreed mount go first. Otherwise it's the largest, and then the one
// that was entered first.
fn in_fitting_order(plan: Plan) -> List<Id> {
  claim every id: Id { result.has(id) == is_newcomer(plan, id) }
  claim has_no_repeats(result)

  var ids = plan.antennas.keys().filter(id => plan.antennas[id].status == :newcomer)
  ids.sort_by(id => (plan.antennas[id].agreed is none, -area_of(plan, id)))
  ids
}

// Fits these newcomers round everything else, and returns those that got no mount. All of the
// agreed mounts are handed out before any other, so that none is lost to a mount that wasn't
// agreed.
fn refit(edit plan: Plan, ids: [Id]) -> List<Id> {
  proved require has_no_repeats(ids) and every id in ids { is_newcomer(plan, id) }
  proved require every id: Id { ids.has(id) or not needs_help(plan, id) }
  claim succeeds and only_moves_newcomers(old plan, plan)
  claim if succeeds { has_no_repeats(result) }
  claim if succeeds {
    every id: Id { result.has(id) == is_on_the_ground(plan, id) }
  }

  claim if succeeds {
    every id in result { has_nowhere_to_go(plan, id) }
  }

  claim every id: Id { not needs_help(plan, id) or is_on_the_ground(plan, id) }
  claim every id: Id { ids.has(id) or is_unmoved(old plan, plan, id) }

  take_down(edit plan, ids)
  put_on_agreed_mounts(edit plan, ids)
  put_on_first_mounts(edit plan, ids)
  ids.filter(id => plan.antennas[id].mount is none)
}

fn take_down(edit plan: Plan, ids: [Id]) {
  proved require every id in ids { is_newcomer(plan, id) }
  claim succeeds and only_moves_newcomers(old plan, plan)
  claim every id in ids { is_on_the_ground(plan, id) }
  claim every id: Id { ids.has(id) or is_unmoved(old plan, plan, id) }
  claim every id: Id { ids.has(id) or works(plan, id) or not works(old plan, id) }

  for at, id in ids {
    invariant only_moves_newcomers(old plan, plan)
    invariant every done in ids[..at] { is_on_the_ground(plan, done) }

    spec before = plan
    plan.move(id, none)
    prove every other: Id {
      if other != id and works(before, other) { works(plan, other) }
    } by {
      taking_down_spoils_nothing(before, plan, id, other)
    }
  }
}

// Puts up each of these newcomers in turn, if it would work on its agreed mount.
fn put_on_agreed_mounts(edit plan: Plan, ids: [Id]) {
  claim succeeds and only_puts_up(old plan, plan, ids)

  for id in ids {
    invariant only_puts_up(old plan, plan, ids)

    judge = Judge.of(plan, id) else panic("a move doesn't remove an antenna")
    mount = judge.antenna.agreed else continue
    if judge.verdict(mount) == :workable { put_up(edit plan, judge, mount) }
  }
}

// Puts up each of these that's still on the ground, at the mount that heads its table.
fn put_on_first_mounts(edit plan: Plan, ids: [Id]) {
  proved require every id in ids { is_newcomer(plan, id) }
  claim succeeds and only_puts_up(old plan, plan, ids)
  claim every id in ids {
    has_nowhere_to_go(plan, id) or not is_on_the_ground(plan, id)
  }

  for at, id in ids {
    invariant only_puts_up(old plan, plan, ids)
    invariant every done in ids[..at] {
      has_nowhere_to_go(plan, done) or not is_on_the_ground(plan, done)
    }

    if plan.antennas[id].mount is not none { continue }
    judge = Judge.of(plan, id) else panic("a move doesn't remove an antenna")
    mount = survey(judge).first_mount() else continue
    put_up(edit plan, judge, mount)
    prove every other: Id {
      if other != id and has_nowhere_to_go(judge.plan, other) { has_nowhere_to_go(plan, other) }
    } by {
      if other != id and has_nowhere_to_go(judge.plan, other) {
        still_has_nowhere(judge.plan, plan, id, mount, other)
      }
    }
  }
}

// Moves the judge's newcomer to a mount that was found to work, which spoils no other.
fn put_up(edit plan: Plan, judge: Judge, mount: Mount) {
  proved require identical(judge.plan, plan) and is_newcomer(plan, judge.id)
  proved require judge.would_work(mount)
  claim succeeds and plan.is_like(old plan, judge.id, judge.antenna.at(mount))
  claim only_puts_up(old plan, plan, [judge.id]) and works(plan, judge.id)

  plan.move(judge.id, mount)
  proof verdict_comes_true(judge, mount, plan)
  prove every other: Id {
    if works(judge.plan, other) { works(plan, other) }
  } by {
    working_mount_spoils_nothing(judge, mount, plan, other)
  }
}

// Whether it works on its agreed mount, which even a fresh start leaves it on.
fn is_settled(plan: Plan, id: Id) -> Bool {
  antenna = plan.antennas[id]
  antenna.agreed is some(mount) and antenna.mount == mount and is_working(plan, id)
}

fn is_working(plan: Plan, id: Id) -> Bool {
  claim result == works(plan, id)

  judge = Judge.of(plan, id) else return false
  mount = judge.antenna.mount else return false
  prove judge.antenna.at(mount) == judge.antenna
  judge.verdict(mount) == :workable
}

spec fn is_newcomer(plan: Plan, id: Id) -> Bool { plan.antennas.get(id)?.status == :newcomer }

spec fn needs_help(plan: Plan, id: Id) -> Bool { is_newcomer(plan, id) and not works(plan, id) }

spec fn is_on_the_ground(plan: Plan, id: Id) -> Bool {
  plan.antennas.get(id) is some(antenna) and antenna.mount is none
}

spec fn is_unmoved(before: Plan, after: Plan, id: Id) -> Bool {
  after.antennas.get(id) == before.antennas.get(id)
}

// Whether only these newcomers have moved, each to where it works, and none has been spoiled.
spec fn only_puts_up(before: Plan, after: Plan, ids: [Id]) -> Bool {
  only_moves_newcomers(before, after)
    and every id: Id { works(after, id) or not works(before, id) }
    and every id: Id {
      is_unmoved(before, after, id) or (ids.has(id) and works(after, id))
    }
}

spec fn has_no_repeats(ids: [Id]) -> Bool {
  every later in 0..ids.size {
    every earlier in 0..later { ids[earlier] != ids[later] }
  }
}

spec fn has_nowhere_to_go(plan: Plan, id: Id) -> Bool {
  judge = Judge.of(plan, id) else return false
  every leg: Leg {
    every level: Level { not judge.would_work(mount_at(leg, level)) }
  }
}

// Taking one newcomer down leaves the others working.
proof fn taking_down_spoils_nothing(before: Plan, after: Plan, taken_id: Id, id: Id) {
  require before.antennas.has(taken_id), before.antennas[taken_id].status == :newcomer

  spec taken = Antenna { ..before.antennas[taken_id], mount: none }

  require after.is_like(before, taken_id, taken)

  claim if id != taken_id and works(before, id) { works(after, id) }

  prove after.antennas.get(taken_id) == taken
  prove every other: Id {
    other == taken_id or after.antennas.get(other) == before.antennas.get(other)
  }

  prove every direction: Direction {
    load_from(after, direction) <= load_from(before, direction)
  } by {
    load_after(before, after, taken_id, taken, direction)
  }
}

// Putting one newcomer up makes no room for another.
proof fn still_has_nowhere(before: Plan, after: Plan, placed_id: Id, mount: Mount, id: Id) {
  require is_on_the_ground(before, placed_id), id != placed_id, has_nowhere_to_go(before, id)

  spec placed = Antenna { ..before.antennas[placed_id], mount }

  require after.is_like(before, placed_id, placed)

  claim has_nowhere_to_go(after, id)

  prove every other: Id {
    other == placed_id or after.antennas.get(other) == before.antennas.get(other)
  }

  prove every direction: Direction {
    load_from(after, direction) >= load_from(before, direction)
  } by {
    load_after(before, after, placed_id, placed, direction)
  }

  if Judge.of(before, id) is some(was) and Judge.of(after, id) is some(now) {
    prove every anywhere: Mount {
      if now.would_work(anywhere) { was.would_work(anywhere) }
    }
  }
}

spec fn only_moves_newcomers(before: Plan, after: Plan) -> Bool {
  after.site == before.site and every id: Id {
    match (before.antennas.get(id), after.antennas.get(id)) {
      (some(was), some(now)) =>
        now == Antenna { ..was, mount: now.mount } and (now == was or was.status == :newcomer)
      (none, none) => true
      else => false
    }
  }
}

fn area_of(plan: Plan, id: Id) -> Int {
  body = plan.antennas[id].body
  body.width().units * body.length().units
}
