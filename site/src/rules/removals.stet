// Which of the equipment that awaits removal would have to go, to make room for a newcomer.
import ./judge { Judge }
import ./load { direction_count, loads_of, most_added_by, peak_of }
import ./openings { Openings, await_removal, has_mount_if, more_would_do_too }
import ./plan { Id }

// The ids are in the order that the antennas were entered.
pub type Removals = any_of(List<Id>) | all_of(List<Id>)

// Whether these all await removal, and the newcomer would have a mount once they had gone.
pub spec fn would_free(judge: Judge, gone: [Id]) -> Bool {
  await_removal(judge.plan, gone) and has_mount_if(judge, gone, judge.plan.site.allowance)
}

// Whether these would do, and wouldn't if any one of them stayed.
spec fn has_none_to_spare(judge: Judge, gone: [Id]) -> Bool {
  would_free(judge, gone) and every id in gone { is_needed(judge, gone, id) }
}

spec fn is_needed(judge: Judge, gone: [Id], id: Id) -> Bool {
  every part: List<Id> {
    if not part.has(id) and every it in part { gone.has(it) } { not would_free(judge, part) }
  }
}

pub spec fn are_the_removals(found: Removals?, judge: Judge) -> Bool {
  match found {
    none => every gone: List<Id> { not would_free(judge, gone) }
    some(:any_of(ids)) => not ids.is_empty()
      and every id: Id { ids.has(id) == would_free(judge, [id]) }
    some(:all_of(ids)) => has_none_to_spare(judge, ids)
      and every id: Id { not would_free(judge, [id]) }
  }
}

pub fn removals(openings: Openings) -> Removals? {
  claim are_the_removals(result, openings.judge)

  spec (judge, allowance) = (openings.judge, openings.judge.plan.site.allowance)
  antennas = openings.judge.plan.antennas
  leaving = antennas.keys().filter(id => antennas[id].status == :leaving)
  prove every id: Id { leaving.has(id) == (antennas.get(id)?.status == :leaving) }
  prove every gone: List<Id> {
    if would_free(judge, gone) { would_free(judge, leaving) }
  } by {
    more_would_do_too(judge, gone, leaving, allowance)
  }

  if not openings.would_do(leaving) { return none }
  singles = leaving.filter(id => openings.would_do([id]))
  prove every id: Id { singles.has(id) == would_free(judge, [id]) }
  if not singles.is_empty() { return :any_of(singles) }

  // The search for a small set only proposes one, so it needs no proof.
  proposed = small_set(openings, leaving) else []
  small = leaving.filter(id => proposed.has(id))
  :all_of(without_spares(openings, if openings.would_do(small) { small[..] } else { leaving[..] }))
}

// Lets each antenna stay that can, from the lightest up, which tends to leave the fewest to remove.
fn without_spares(openings: Openings, enough: [Id]) -> List<Id> {
  spec judge = openings.judge

  proved require would_free(judge, enough)
  claim has_none_to_spare(judge, result)

  plan = openings.judge.plan
  var needed: List<Id> = enough
  lightest_first = enough.sorted_by(it => most_added_by(plan.antennas[it], plan.site.wind))
  for at, id in lightest_first {
    invariant would_free(judge, needed) and every it in needed { lightest_first.has(it) }
    invariant every done in lightest_first[..at] {
      not needed.has(done) or is_needed(judge, needed, done)
    }

    others = needed.filter(other => other != id)
    prove every part: List<Id> {
      if not part.has(id) and every it in part { needed.has(it) } and would_free(judge, part) {
        would_free(judge, others)
      }
    } by {
      more_would_do_too(judge, part, others, plan.site.allowance)
    }

    if openings.would_do(others) { needed = others }
  }

  needed
}

data Candidate { id: Id, loads: List<Int> }

// Two that would do, or else three.
fn small_set(openings: Openings, leaving: [Id]) -> List<Id>? {
  plan = openings.judge.plan
  candidates = leaving.map(id => Candidate { id, loads: loads_of(plan, [id]) })
  for size in 2..=3 {
    // Of the openings that have the same blockers, the first is the lowest and has the least load.
    var tried = Set<List<Id>>()
    for opening in openings.all {
      if opening.blockers.size > size or not tried.add(opening.blockers) { continue }
      excess =
        less(opening.loads, loads_of(plan, opening.blockers)).map(it => it - plan.site.limit())
      if top_up(opening.blockers, size, excess, candidates) is some(found) { return found }
    }
  }

  none
}

// Adds to `chosen`, up to `size` in all, until no direction has any excess left.
fn top_up(chosen: [Id], size: Int, excess: [Int], candidates: [Candidate]) -> List<Id>? {
  worst = peak_of(excess)
  if worst.load <= 0 { return chosen }
  places = size - chosen.size
  for Candidate { id, loads } in candidates {
    // One of those that are added has to take at least an equal share of the worst excess.
    if loads[worst.direction] * places < worst.load or chosen.has(id) { continue }
    if top_up(chosen + [id], size, less(excess, loads), candidates) is some(found) { return found }
  }

  none
}

fn less(loads: [Int], freed: [Int]) -> List<Int> {
  List.filled_by(direction_count, direction => loads[direction] - freed[direction])
}
