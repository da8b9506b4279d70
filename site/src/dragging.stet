// A drag tries a newcomer at one mount after another, and only its drop changes the saved plan.
import ./placing
import ./planner
import ./rules/antenna { Mount }
import ./rules/snapping { nearest_free }
import ./viewpoint

pub live is_on = planner.trial is not none

// Picks up the selected antenna, if it's a newcomer.
pub fn pick_up() {
  newcomer = placing.movable else return
  viewpoint.select(newcomer.id)
  planner.try_mount(newcomer.id, newcomer.antenna.mount)
}

// The newcomer goes to the closest room on that leg, so brackets don't overlap even in passing.
pub fn carry_to(wanted: Mount) {
  trial = planner.trial else return
  mount = nearest_free(planner.saved, trial.id, wanted) else return
  planner.try_mount(trial.id, mount)
}

pub fn drop() {
  trial = planner.trial else return
  if viewpoint.selected == trial.id { placing.put_at(trial.mount) } else { planner.end_trial() }
}

// The release of a pointer isn't reported once the window has lost the focus.
task cancel_on_leaving {
  loop {
    await Window.wait_for(["blur"])
    planner.end_trial()
  }
}
