// Which form is open, and what happens when it's sent.
import calls
import widgets/toasts
import ./planner
import ./rules/antenna { Antenna, Status }
import ./rules/plan { Id }
import ./viewpoint
import ./wording

pub type Form = add(Status) | amend(Id, Antenna)

pub var form: Form? = none

pub fn open(wanted: Form) {
  planner.end_trial()
  @form = wanted
}

pub fn open_antenna(id: Id) {
  if planner.saved.antennas.get(id) is some(antenna) { open(:amend(id, antenna)) }
}

pub fn close() { @form = none }

pub fn add(antenna: Antenna) {
  var id = 0
  planner.change(plan => id = plan.add(antenna)) catch refusal {
    fail calls.invalid(wording.refusal(refusal))
  }

  viewpoint.go_to(id)
}

pub fn amend(id: Id, antenna: Antenna) {
  planner.change(plan => plan.amend(id, antenna)) catch refusal {
    fail calls.invalid(wording.refusal(refusal))
  }

  viewpoint.go_to(id)
}

pub fn delete(id: Id) {
  name = planner.saved.antennas.get(id)?.name else return
  planner.change(plan => plan.remove(id))
  close()
  toasts.show("Deleted {name}. Undo brings it back.")
}
