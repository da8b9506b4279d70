// Which of the equipment that awaits removal would have to go, to make room for a newcomer.
import ./load { direction_count, loads_of, most_added_by, peak_of }
import ./openings { Openings }
import ./plan { Id }

// The ids are in the order that the antennas were entered.
pub type Removals = any_of(List<Id>) | all_of(List<Id>)

pub fn removals(openings: Openings) -> Removals? {
  antennas = openings.judge.plan.antennas
  leaving = antennas.keys().filter(id => antennas[id].status == :leaving)
  if not openings.would_do(leaving) { return none }
  singles = leaving.filter(id => openings.would_do([id]))
  if not singles.is_empty() { return :any_of(singles) }

  // The search for a small set only proposes one, so it needs no proof.
  enough = match small_set(openings, leaving) {
    some(proposed) if openings.would_do(proposed) => proposed
    else => copy leaving
  }

  needed = without_spares(openings, enough)
  :all_of(leaving.filter(id => needed.has(id)))
}

// Lets each antenna stay that can, from the lightest up, which tends to leave the fewest to remove.
fn without_spares(openings: Openings, enough: [Id]) -> List<Id> {
  plan = openings.judge.plan
  var needed: List<Id> = enough
  for id in enough.sorted_by(it => most_added_by(plan.antennas[it], plan.site.wind)) {
    others = needed.filter(other => other != id)
    if openings.would_do(others) { needed = others }
  }

  needed
}

data Candidate { id: Id, loads: List<Int> }

// Two that would do, or else three.
fn small_set(openings: Openings, leaving: [Id]) -> List<Id>? {
  plan = openings.judge.plan
  candidates = leaving.map(id => Candidate { id, loads: loads_of(plan, [id]) })
  for size in 2..=3 {
    // Of the openings that have the same blockers, the first is the lowest and has the least load.
    var tried = Set<List<Id>>()
    for opening in openings.all {
      if opening.blockers.size > size or not tried.add(opening.blockers) { continue }
      excess =
        less(opening.loads, loads_of(plan, opening.blockers)).map(it => it - plan.site.limit())
      if top_up(opening.blockers, size, excess, candidates) is some(found) { return found }
    }
  }

  none
}

// Adds to `chosen`, up to `size` in all, until no direction has any excess left.
fn top_up(chosen: [Id], size: Int, excess: [Int], candidates: [Candidate]) -> List<Id>? {
  worst = peak_of(excess)
  if worst.load <= 0 { return chosen }
  places = size - chosen.size
  for Candidate { id, loads } in candidates {
    // One of those that are added has to take at least an equal share of the worst excess.
    if loads[worst.direction] * places < worst.load or chosen.has(id) { continue }
    if top_up(chosen + [id], size, less(excess, loads), candidates) is some(found) { return found }
  }

  none
}

fn less(loads: [Int], freed: [Int]) -> List<Int> {
  List.filled_by(direction_count, direction => loads[direction] - freed[direction])
}
