// A planner for finding room for new antennas on a crowded tower.
import widgets/shortcuts { Command }
import widgets/toasts
import widgets/tooltips
import ./editor
import ./planner
import ./views/antenna_form { AntennaDialog }
import ./views/top_bar { TopBar }
import ./views/workbench { Workbench }

type Action = undo | redo | cancel_drag

const commands = [
  Command { id: Action.undo, label: "Undo", keys: "mod+z" },
  Command { id: Action.redo, label: "Redo", keys: "mod+shift+z" },
  Command { id: Action.cancel_drag, label: "Cancel a drag", keys: "escape" },
]

view Page() {
  var listener = shortcuts.Listener()

  <div class="app" on.keydown={if @listener.press(event, commands) is some(chosen) { run(chosen) }}>
    <TopBar/>
    <main><Workbench/></main>
    match editor.form {
      some(:add(status)) => <AntennaDialog id={none} first_status={status} model={none}/>
      some(:amend(id, antenna)) => <AntennaDialog
        id={id}
        first_status={antenna.status}
        model={antenna}
      />
      none => {}
    }
    <toasts.ToastList/>
    <tooltips.Tooltips/>
  </div>
}

fn run(chosen: Action) {
  match chosen {
    :undo => planner.step_back()
    :redo => planner.step_forward()
    :cancel_drag => planner.end_trial()
  }
}
