// The ways to move the selected newcomer, apart from dragging it, and to mark its agreed mount.
import widgets/toasts
import ./planner
import ./rules/adjusting { Adjustment }
import ./rules/antenna { Antenna, Mount }
import ./rules/fitting
import ./rules/judge { Judge }
import ./rules/plan { Id }
import ./rules/snapping { nearest_free, next_free }
import ./rules/survey { Survey, survey }
import ./rules/tower { Leg }
import ./viewpoint
import ./wording

pub data Newcomer { id: Id, antenna: Antenna }

// The selected antenna, if it may be moved.
pub live movable: Newcomer? = {
  if viewpoint.selected is some(id)
      and planner.plan.antennas.get(id) is some(antenna)
      and antenna.status == :newcomer {
    Newcomer { id, antenna }
  } else {
    none
  }
}

live movable_id = @movable?.id

// This goes by the saved plan, so that a drag doesn't set it working again at every move.
pub live judge: Judge? = if @movable_id is some(id) { Judge.of(planner.saved, id) } else { none }

pub live options: Survey? = @judge.map(it => survey(it))

pub fn put_at(mount: Mount?) {
  newcomer = @movable else return
  viewpoint.select(newcomer.id)
  planner.change(plan => plan.move(newcomer.id, mount)) catch refusal {
    return toasts.show(wording.refusal(refusal), kind: :error)
  }

  viewpoint.keep_in_view()
}

// Takes another arm or a greater height, and the mount that comes with it, as one step.
pub fn adopt(way: Adjustment) {
  newcomer = @movable else return
  viewpoint.select(newcomer.id)
  planner.change(plan => plan.adjust(newcomer.id, way.arm, way.highest, way.mount)) catch refusal {
    return toasts.show(wording.refusal(refusal), kind: :error)
  }

  viewpoint.keep_in_view()
}

pub fn mark_agreed() {
  newcomer = @movable else return
  planner.change(plan => plan.mark_agreed(newcomer.id)) catch refusal {
    toasts.show(wording.refusal(refusal), kind: :error)
  }
}

pub fn forget_agreed() {
  newcomer = @movable else return
  planner.change(plan => plan.forget_agreed(newcomer.id))
}

// Keeps the height if the leg has room there. From the ground, it starts at its lowest height.
pub fn put_on(leg: Leg) {
  Newcomer { id, antenna } = @movable else return
  wanted = Mount { leg, height: antenna.mount?.height else antenna.lowest }
  match nearest_free(planner.plan, id, wanted) {
    some(mount) => put_at(mount)
    none => toasts.show("Leg {leg.letter} has no room for this bracket.", kind: :error)
  }
}

pub fn shift_leg(places: Int) {
  mount = @movable?.antenna.mount else return
  put_on(planner.plan.site.tower.next_leg(mount.leg, places))
}

// Goes down instead if `levels` is negative.
pub fn raise(levels: Int) {
  Newcomer { id, antenna } = @movable else return
  mount = antenna.mount else return
  if next_free(planner.plan, id, mount, levels) is some(next) { put_at(next) }
}

pub fn fit_all() {
  var left_over = List<Id>()
  planner.change(plan => left_over = fitting.fit_all(edit plan)) catch _ {
    panic("a suggested mount has room")
  }

  first = left_over.first() else {
    viewpoint.keep_in_view()
    return toasts.show("Every newcomer has a workable mount.", kind: :success)
  }

  // Selecting it shows its ways to make room.
  viewpoint.go_to(first)
  names = left_over.map(id => planner.saved.antennas[id].name)
  toasts.show("No mount was left for {names.join(" or ")}.", kind: :warning)
}
