// Places all of the newcomers at once.
import ./antenna { Antenna, Mount }
import ./judge { Judge, verdict_comes_true, working_mount_spoils_nothing, works }
import ./load { Direction, load_after, load_from }
import ./plan { Id, Plan }
import ./step { Level, mount_at }
import ./survey { survey }
import ./tower { Leg }

// Finds every newcomer a mount, and returns those that got none. Those that work on their agreed
// mounts stay there. With the rest it starts afresh, unless that would leave down one that works
// now, or leaving those that work where they are would place more. It tries no other arrangements,
// so it may miss one that would fit them all.
pub fn fit_all(edit plan: Plan) -> List<Id> {
  claim succeeds and only_moves_newcomers(old plan, plan)
  claim plan.keeps_aims_of(old plan)

  // It names just those that it leaves down, and no step of any leg would work for them.
  claim if succeeds {
    every id: Id { result.has(id) == is_on_the_ground(plan, id) }
  }

  claim if succeeds {
    every id in result { has_nowhere_to_go(plan, id) }
  }

  // Every newcomer that worked beforehand still does, though it may have been moved.
  claim every id: Id {
    if is_newcomer(old plan, id) and works(old plan, id) { works(plan, id) }
  }

  // One that worked on its agreed mount is still there.
  claim every id, was in old plan.antennas {
    if was.agreed is some(mount) and was.mount == mount and works(old plan, id) {
      plan.antennas.get(id)?.mount == mount
    }
  }

  // It never ends with fewer newcomers working than it began with.
  claim if succeeds {
    result.size <= (old plan).antennas.keys().count(id => needs_help(old plan, id))
  }

  // A later newcomer never spoils an earlier one.
  claim every id, antenna in plan.antennas {
    if antenna.status == :newcomer and antenna.mount is not none { works(plan, id) }
  }

  var afresh = copy plan
  left_over = refit(edit afresh, keeps_working_ones: false)
  if not left_over.is_empty() {
    loses_a_link = left_over.any(id => is_working(plan, id))
    still_left = refit(edit plan, keeps_working_ones: true)
    if loses_a_link or still_left.size < left_over.size { return still_left }
  }

  plan = afresh
  left_over
}

// Takes newcomers down, puts back those whose agreed mounts would work, and then puts each of the
// rest at the mount that heads its table. Those with an agreed mount go first, and otherwise the
// largest. Returns those that had no mount.
fn refit(edit plan: Plan, keeps_working_ones: Bool = false) -> List<Id> {
  claim succeeds and only_moves_newcomers(old plan, plan)
  claim if succeeds {
    every id: Id { result.has(id) == is_on_the_ground(plan, id) }
  }

  claim if succeeds {
    every id in result { has_nowhere_to_go(plan, id) }
  }

  claim if succeeds and keeps_working_ones {
    result.size <= (old plan).antennas.keys().count(id => needs_help(old plan, id))
  }

  claim every id: Id { not needs_help(plan, id) or is_on_the_ground(plan, id) }
  claim every id: Id {
    if works(old plan, id) and (keeps_working_ones or is_on_agreed_mount(old plan, id)) {
      is_unmoved(old plan, plan, id)
    }
  }

  var waiting = plan.antennas.keys()
    .filter(id => plan.antennas[id].status == :newcomer and not stays(plan, id, keeps_working_ones))
  waiting.sort_by(id => (plan.antennas[id].agreed is none, -area_of(plan, id)))
  prove every id: Id {
    is_kept = works(plan, id) and (keeps_working_ones or is_on_agreed_mount(plan, id))
    waiting.has(id) == (is_newcomer(plan, id) and not is_kept)
  }

  prove every later in 0..waiting.size {
    every earlier in 0..later { waiting[earlier] != waiting[later] }
  }

  for at, id in waiting {
    invariant only_moves_newcomers(old plan, plan)
    invariant every other: Id { waiting.has(other) or is_unmoved(old plan, plan, other) }
    invariant every done in waiting[..at] { is_on_the_ground(plan, done) }
    invariant every other: Id { waiting.has(other) or not needs_help(plan, other) }

    spec before = plan
    plan.move(id, none)
    prove every other: Id {
      if other != id and works(before, other) { works(plan, other) }
    } by {
      taking_down_spoils_nothing(before, plan, id, other)
    }
  }

  put_on_agreed_mounts(edit plan, waiting)
  var left_over = List<Id>()
  for at, id in waiting {
    invariant only_moves_newcomers(old plan, plan)
    invariant every other: Id { waiting.has(other) or is_unmoved(old plan, plan, other) }
    invariant every other: Id { not needs_help(plan, other) or is_on_the_ground(plan, other) }
    invariant every other: Id {
      left_over.has(other) == (waiting[..at].has(other) and is_on_the_ground(plan, other))
    }

    invariant every other in left_over { has_nowhere_to_go(plan, other) }
    invariant every other: Id { waiting.has(other) or not needs_help(plan, other) }
    invariant left_over.size <= at

    if plan.antennas[id].mount is not none { continue }
    judge = Judge.of(plan, id) else panic("a move doesn't remove an antenna")
    match survey(judge).first_mount() {
      some(mount) => {
        plan.move(id, mount)
        proof verdict_comes_true(judge, mount, plan)
        prove every other: Id {
          if works(judge.plan, other) { works(plan, other) }
        } by {
          working_mount_spoils_nothing(judge, mount, plan, other)
        }

        prove every other in left_over { has_nowhere_to_go(plan, other) } by {
          still_has_nowhere(judge.plan, plan, id, mount, other)
        }
      }
      none => left_over.push(id)
    }
  }

  left_over
}

// Puts up each of these newcomers in turn, if it would work on its agreed mount.
fn put_on_agreed_mounts(edit plan: Plan, ids: [Id]) {
  claim succeeds and only_moves_newcomers(old plan, plan)
  claim every id: Id { works(plan, id) or not works(old plan, id) }
  claim every id: Id {
    is_unmoved(old plan, plan, id) or (ids.has(id) and works(plan, id))
  }

  for id in ids {
    invariant only_moves_newcomers(old plan, plan)

    judge = Judge.of(plan, id) else panic("a move doesn't remove an antenna")
    mount = judge.antenna.agreed else continue
    if judge.verdict(mount) != :workable { continue }
    plan.move(id, mount)
    proof verdict_comes_true(judge, mount, plan)
    prove every other: Id {
      if works(judge.plan, other) { works(plan, other) }
    } by {
      working_mount_spoils_nothing(judge, mount, plan, other)
    }
  }
}

fn stays(plan: Plan, id: Id, keeps_working_ones: Bool) -> Bool {
  (keeps_working_ones or is_on_agreed_mount(plan, id)) and is_working(plan, id)
}

fn is_on_agreed_mount(plan: Plan, id: Id) -> Bool {
  antenna = plan.antennas.get(id) else return false
  antenna.agreed is some(mount) and antenna.mount == mount
}

fn is_working(plan: Plan, id: Id) -> Bool {
  claim result == works(plan, id)

  judge = Judge.of(plan, id) else return false
  mount = judge.antenna.mount else return false
  prove judge.antenna.at(mount) == judge.antenna
  judge.verdict(mount) == :workable
}

spec fn is_newcomer(plan: Plan, id: Id) -> Bool { plan.antennas.get(id)?.status == :newcomer }

spec fn needs_help(plan: Plan, id: Id) -> Bool { is_newcomer(plan, id) and not works(plan, id) }

spec fn is_on_the_ground(plan: Plan, id: Id) -> Bool {
  plan.antennas.get(id) is some(antenna) and antenna.mount is none
}

spec fn is_unmoved(before: Plan, after: Plan, id: Id) -> Bool {
  after.antennas.get(id) == before.antennas.get(id)
}

spec fn has_nowhere_to_go(plan: Plan, id: Id) -> Bool {
  judge = Judge.of(plan, id) else return false
  every leg: Leg {
    every level: Level { not judge.would_work(mount_at(leg, level)) }
  }
}

// Taking one newcomer down leaves the others working.
proof fn taking_down_spoils_nothing(before: Plan, after: Plan, taken_id: Id, id: Id) {
  require before.antennas.has(taken_id), before.antennas[taken_id].status == :newcomer

  spec taken = Antenna { ..before.antennas[taken_id], mount: none }

  require after.is_like(before, taken_id, taken)

  claim if id != taken_id and works(before, id) { works(after, id) }

  prove after.antennas.get(taken_id) == taken
  prove every other: Id {
    other == taken_id or after.antennas.get(other) == before.antennas.get(other)
  }

  prove every direction: Direction {
    load_from(after, direction) <= load_from(before, direction)
  } by {
    load_after(before, after, taken_id, taken, direction)
  }
}

// Putting one newcomer up makes no room for another.
proof fn still_has_nowhere(before: Plan, after: Plan, placed_id: Id, mount: Mount, id: Id) {
  require is_on_the_ground(before, placed_id), id != placed_id, has_nowhere_to_go(before, id)

  spec placed = Antenna { ..before.antennas[placed_id], mount }

  require after.is_like(before, placed_id, placed)

  claim has_nowhere_to_go(after, id)

  prove every other: Id {
    other == placed_id or after.antennas.get(other) == before.antennas.get(other)
  }

  prove every direction: Direction {
    load_from(after, direction) >= load_from(before, direction)
  } by {
    load_after(before, after, placed_id, placed, direction)
  }

  if Judge.of(before, id) is some(was) and Judge.of(after, id) is some(now) {
    prove every anywhere: Mount {
      if now.would_work(anywhere) { was.would_work(anywhere) }
    }
  }
}

spec fn only_moves_newcomers(before: Plan, after: Plan) -> Bool {
  after.site == before.site and every id: Id {
    match (before.antennas.get(id), after.antennas.get(id)) {
      (some(was), some(now)) =>
        now == Antenna { ..was, mount: now.mount } and (now == was or was.status == :newcomer)
      (none, none) => true
      else => false
    }
  }
}

fn area_of(plan: Plan, id: Id) -> Int {
  body = plan.antennas[id].body
  body.width().units * body.length().units
}
