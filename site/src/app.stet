// A planner for finding room for new antennas on a crowded tower.
import extra/undo
import widgets/dialog
import widgets/shortcuts { Command }
import widgets/tabs
import widgets/toasts
import widgets/tooltips
import ./editor
import ./placing
import ./plan_files
import ./planner
import ./rules/plan { Plan }
import ./views/antenna_form { AntennaDialog }
import ./views/equipment { Equipment }
import ./views/review { Review }
import ./views/site_form { SiteDialog }
import ./views/top_bar { TopBar }
import ./views/workbench { Workbench }

// A bearing changes only in the edit form, or when the whole plan is replaced or a step is undone.
// These hold for every handler and task, and `planner.change` is proved to turn nothing.
claim never uses Plan.amend except [Plan.move, planner.amend]
claim never uses planner.amend except [AntennaDialog]
claim never uses planner.replace except [SiteDialog, plan_files.offer]

claim never uses Storage.set except [
  planner.change,
  planner.amend,
  planner.replace,
  planner.step_back,
  planner.step_forward,
]

// Apart from moving newcomers, using a way to make room, and marking or forgetting an agreed mount,
// only the forms' commands alter the open plan. Each of those is proved to check first that its
// form is up to date.
claim never uses planner.amend except [editor.amend]

claim never uses planner.change except [
  editor.add,
  editor.delete,
  editor.change_site,
  placing.put_at,
  placing.adopt,
  placing.fit_all,
  placing.mark_agreed,
  placing.forget_agreed,
]

// So equipment leaves the plan only by Delete, and the allowance changes only in the site's form.
claim never uses Plan.remove except [editor.delete]
claim never uses Plan.change_site except [editor.change_site]

// Undo's history is only emptied by another tab's change.
claim never uses undo.History.clear except [planner.yield_to_other_tab]

table Screen | label: Str {
  plan       | "Plan"
  equipment  | "Equipment"
  review     | "Review sheet"
}

type Action = undo | redo | cancel_drag

const commands = [
  Command { id: Action.undo, label: "Undo", keys: "mod+z" },
  Command { id: Action.redo, label: "Redo", keys: "mod+shift+z" },
  Command { id: Action.cancel_drag, label: "Cancel a drag", keys: "escape" },
]

view Page() {
  var screen = Screen.plan
  var listener = shortcuts.Listener()

  <div class="app" on.keydown={if @listener.press(event, commands) is some(chosen) { run(chosen) }}>
    <TopBar>
      <tabs.Tabs
        id="screens"
        class="screens"
        aria-label="Screens"
        items={Screen.all}
        selected={@screen}
        on.select={
          planner.end_trial()
          @screen = value
        }
      >
        view label(item) { {item.label} }
      </tabs.Tabs>
    </TopBar>
    if planner.has_save_failed {
      <p class="alert danger" role="alert">
        "This browser couldn't keep your changes. Save the plan to a file before you leave."
      </p>
    } else if planner.is_unreadable {
      <p class="alert warning" role="alert">
        "The plan that this browser had kept couldn't be read, so this is the example."
      </p>
    }
    <main on.drop={if event.files.first() is some(file) { plan_files.open(file) }}>
      <tabs.Panel id="screens" class="screen">
        match @screen {
          :plan => <Workbench/>
          :equipment => <Equipment/>
          :review => <Review/>
        }
      </tabs.Panel>
    </main>
    match editor.form {
      some(:add(status)) => <AntennaDialog id={none} first_status={status} model={none}/>
      some(:amend(id, antenna)) => <AntennaDialog
        id={id}
        first_status={antenna.status}
        model={antenna}
      />
      some(:site(site)) => <SiteDialog site={site}/>
      some(:new_site) => <SiteDialog site={none}/>
      none => {}
    }
    <dialog.ConfirmDialog/>
    <toasts.ToastList/>
    <tooltips.Tooltips/>
  </div>
}

fn run(chosen: Action) {
  match chosen {
    :undo => editor.undo()
    :redo => editor.redo()
    :cancel_drag => planner.end_trial()
  }
}
