// Which antenna is selected, and which part of the tower the drawings show.
import ./planner
import ./rules/plan { Id }
import ./rules/tower { Leg }
import ./rules/units { to_float }
import ./views/camera { Camera }
import ./views/scene { Scene }

const usual_span = 22.0

var choice: Id? = none
var front = Leg.a
var span = usual_span

// Until the person moves the view, it's on the selected antenna.
var centre: F64? = none

// With no choice, or one that has been deleted, this is the first newcomer.
pub live selected: Id? = {
  antennas = planner.plan.antennas
  if @choice is some(id) and antennas.has(id) {
    id
  } else {
    antennas.keys().first_where(other => antennas[other].status == :newcomer)
  }
}

pub live scene = Scene.of(planner.plan, @selected)

pub live camera = {
  tower = planner.plan.site.tower
  Camera(tower, @front, @centre else @scene.selected?.height() else to_float(tower.height), @span)
}

pub fn select(id: Id) {
  @centre = @camera.centre
  @choice = id
}

// Selects an antenna, and brings it to the middle of the side view. For one that's on the ground,
// the view goes to its range of heights.
pub fn go_to(id: Id) {
  select(id)
  antenna = planner.plan.antennas.get(id) else return
  @centre = match antenna.mount {
    some(mount) => to_float(mount.height)
    none => @camera.centre.clamp(to_float(antenna.lowest), to_float(antenna.highest))
  }
}

// Moves the side view only if the selected antenna has left it.
pub fn keep_in_view() {
  piece = @scene.selected else return
  if (piece.height() - @camera.centre).abs() > @camera.span * 0.5 { @centre = piece.height() }
}

pub fn look_at(height: F64) { @centre = height }

// A factor of 0 shows the whole tower.
pub fn zoom(factor: F64) {
  @span = if factor > 0.0 { @camera.span / factor } else { Camera.whole(@camera.tower).span }
  if factor > 1.0 and @scene.selected is some(piece) { @centre = piece.height() }
}

pub fn walk_round() { @front = @camera.tower.next_leg(@camera.front, 1) }

pub fn start_over() {
  (@choice, @front, @span, @centre) = (none, :a, usual_span, none)
}
