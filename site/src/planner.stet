// The plan that's open, which is saved in the browser after every change.
import storage
import extra/undo
import ./example
import ./rules/plan { Plan }

// Undo would erase what another tab has done, so its change ends this tab's history.
live store = storage.slot("plan", example.crowded_tower(), on.outside_change: @history.clear())

var history = undo.History<Plan>.new(max_steps: 200)

pub live plan = @store.value
pub live can_undo = @history.can_undo()
pub live can_redo = @history.can_redo()

// Makes one step that can be undone, unless it fails or changes nothing.
pub fn change<E>(make_change: fn(edit Plan) fails E) fails E {
  var next = copy @plan
  make_change(edit next)
  if next == @plan { return }
  @history.record(@plan)
  @store.set(next)
}

pub fn step_back() {
  var shown = copy @plan
  if @history.undo(edit shown) { @store.set(shown) }
}

pub fn step_forward() {
  var shown = copy @plan
  if @history.redo(edit shown) { @store.set(shown) }
}
