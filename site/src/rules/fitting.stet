// Places all of the newcomers at once.
import ./judge { Judge }
import ./plan { Id, Plan }
import ./survey { survey }

// Takes every newcomer down, and then puts each at its first suggested mount, starting with the
// largest. Returns those that had none. It doesn't go back to try other orders, so it may miss an
// arrangement that would fit them all.
pub fn fit_all(edit plan: Plan) -> List<Id> {
  claim plan.keeps_aims_of(old plan)

  var waiting = plan.antennas.keys().filter(id => plan.antennas[id].status == :newcomer)
  waiting.sort_by(id => -area_of(plan, id))
  for id in waiting { plan.move(id, none) }

  var left_over = List<Id>()
  for id in waiting {
    judge = Judge.of(plan, id) else panic("a move doesn't remove an antenna")
    match survey(judge).suggestions.first() {
      some(best) => plan.move(id, best.mount)
      none => left_over.push(id)
    }
  }

  left_over
}

fn area_of(plan: Plan, id: Id) -> Int {
  body = plan.antennas[id].body
  body.width().units * body.length().units
}
