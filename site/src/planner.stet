// The plan that's open, which is saved in the browser after every change.
import storage
import extra/undo
import ./example
import ./rules/antenna { Antenna, Mount }
import ./rules/plan { Id, Plan }

// Unlike the usual area, :unsent outlasts a crash or a flat battery.
live store = storage.slot(
  "plan",
  example.crowded_tower(),
  area: :unsent,
  shows_notice: false,
  on.outside_change: yield_to_other_tab(),
)

// Earlier versions of the page saved here. It's only read, and only until the first change.
live old_store = storage.slot("plan", example.crowded_tower())
live is_in_old_store = @store.found is none and not @store.is_unreadable

// Any step may hold the only copy of a deleted antenna, so there's no limit that could be reached.
type WholeHistory = undo.History<Plan> where it.max_steps == Size.largest()

var history: WholeHistory = undo.History<Plan>.new(max_steps: Size.largest())

// Where a newcomer is while it's being dragged.
pub data Trial { id: Id, mount: Mount? }
pub var trial: Trial? = none

pub live saved = if @is_in_old_store { @old_store.value } else { @store.value }

// What the page shows. A trial goes through `move` too, so it's held to the same rules.
pub live plan = with_trial(@saved, @trial)

pub live is_unreadable = if @is_in_old_store {
  @old_store.is_unreadable
} else {
  @store.is_unreadable
}

pub live has_save_failed = @store.has_failed
pub live can_undo = @history.can_undo()
pub live can_redo = @history.can_redo()

fn with_trial(take plan: Plan, tried: Trial?) -> Plan {
  claim result.keeps_aims_of(old plan)

  if tried is some(it) {
    plan.move(it.id, it.mount) catch _ { return plan }
  }

  plan
}

pub fn try_mount(id: Id, mount: Mount?) { @trial = Trial { id, mount } }
pub fn end_trial() { @trial = none }

// Makes one step that can be undone, unless it fails or changes nothing.
pub fn change<E>(make_change: fn(edit Plan) fails E) fails E {
  end_trial()
  var next = copy @saved
  spec before = next
  make_change(edit next)

  // Each caller has to prove that its change turns no antenna.
  proved require next.keeps_aims_of(before)
  keep(next)
}

// Corrects what was entered about an antenna, which may be its bearing.
pub fn amend(id: Id, antenna: Antenna) {
  end_trial()
  var next = copy @saved
  next.amend(id, antenna)
  keep(next)
}

pub fn replace(next: Plan) {
  end_trial()
  keep(next)
}

fn keep(next: Plan) {
  if next == @saved { return }
  @history.record(@saved)
  @store.set(next)
}

pub fn step_back() {
  end_trial()
  var shown = copy @saved
  if @history.undo(edit shown) { @store.set(shown) }
}

pub fn step_forward() {
  end_trial()
  var shown = copy @saved
  if @history.redo(edit shown) { @store.set(shown) }
}

// Undo would erase what the other tab has done, so its change ends this tab's history.
fn yield_to_other_tab() {
  end_trial()
  @history.clear()
}
