// Which form is open, and what happens when it's sent.
import calls
import widgets/toasts
import ./planner
import ./rules/antenna { Antenna, Status }
import ./rules/plan { Id, Plan, Refusal }
import ./rules/site { Site }
import ./viewpoint
import ./wording

pub type Form = add(Status) | amend(Id, Antenna) | site(Site) | new_site

pub var form: Form? = none

// The site that was open when the form was.
var opened_on: Site? = none

pub fn open(wanted: Form) {
  planner.end_trial()
  @form = wanted
  @opened_on = planner.saved.site
}

pub fn open_antenna(id: Id) {
  if planner.saved.antennas.get(id) is some(antenna) { open(:amend(id, antenna)) }
}

pub fn close() { @form = none }

// A refusal becomes the form's error, so that what was typed stays.
fn form_error(refusal: Refusal) -> calls.CallError { calls.invalid(wording.refusal(refusal)) }

const out_of_date = "Another tab has changed this. Cancel, and open it again."

// A form sends all of its fields, so one that's out of date would put back an old bearing or
// allowance without anyone having typed it. And an id may be another antenna's by now.
fn refuse_if_out_of_date() {
  (site, antennas) = (planner.saved.site, planner.saved.antennas)
  is_same_site = @opened_on?.name == site.name and @opened_on?.tower == site.tower
  is_current = match @form {
    some(:amend(id, shown)) if antennas.get(id) is some(now) => as_entered(shown) == as_entered(now)
    some(:site(shown)) => shown == site
    else => true
  }

  if not (is_same_site and is_current) { fail calls.invalid(out_of_date) }
}

// What an antenna's form has in it. A newcomer is placed, and its mount is agreed, outside the
// form.
fn as_entered(antenna: Antenna) -> Antenna {
  if antenna.status == :newcomer {
    Antenna { ..antenna, mount: none, agreed: none }
  } else {
    antenna
  }
}

// Once it's given another status, a newcomer's form does have the mount that it was opened with.
fn refuse_if_moved() {
  some(:amend(id, shown)) = @form else return
  now = planner.saved.antennas.get(id) else return
  if now.mount != shown.mount { fail calls.invalid(out_of_date) }
}

pub fn add(antenna: Antenna) {
  claim before planner.change(_) { refuse_if_out_of_date returned _ }

  refuse_if_out_of_date()
  var id = 0
  planner.change(plan => id = plan.add(antenna)) catch refusal { fail form_error(refusal) }
  viewpoint.go_to(id)
}

pub fn amend(id: Id, antenna: Antenna) {
  claim before planner.amend(_, _) { refuse_if_out_of_date returned _ }
  claim before planner.amend(_, _) { antenna.status == :newcomer or refuse_if_moved returned _ }

  refuse_if_out_of_date()
  if antenna.status != :newcomer { refuse_if_moved() }
  planner.amend(id, antenna) catch refusal { fail form_error(refusal) }
  viewpoint.go_to(id)
}

pub fn delete(id: Id) {
  claim before planner.change(_) { refuse_if_out_of_date returned _ }

  refuse_if_out_of_date() catch _ { return toasts.show(out_of_date, kind: :error) }
  name = planner.saved.antennas.get(id)?.name else return close()
  planner.change(plan => plan.remove(id))
  close()
  toasts.show("Deleted {name}. Undo brings it back.")
}

pub fn change_site(site: Site) {
  claim before planner.change(_) { refuse_if_out_of_date returned _ }

  refuse_if_out_of_date()
  planner.change(plan => plan.change_site(site)) catch refusal { fail form_error(refusal) }
}

pub fn start_site(site: Site) { replace_plan(Plan(site)) }

pub fn replace_plan(next: Plan) {
  planner.replace(next)
  viewpoint.start_over()
}

// A step may move the selected antenna, and then the view goes with it.
pub fn undo() {
  planner.step_back()
  viewpoint.keep_in_view()
}

pub fn redo() {
  planner.step_forward()
  viewpoint.keep_in_view()
}
