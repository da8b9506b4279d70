// Finds room for a bracket near where someone wants it.
import ./antenna { Antenna, Mount }
import ./plan { Id, Plan }
import ./step { Level, level_of, mount_at, top_level }
import ./tower { Leg }

fn free_mount(plan: Plan, id: Id, antenna: Antenna, leg: Leg, level: Int) -> Mount? {
  mount = mount_at(leg, try Level.of(level))
  if plan.objection_to(id, antenna.at(mount)) is none { mount } else { none }
}

// The mount that's wanted if there's room there. Otherwise it's the closest free level of that leg,
// or the lower of two that are as close.
pub fn nearest_free(plan: Plan, id: Id, wanted: Mount) -> Mount? {
  antenna = try plan.antennas.get(id)
  if plan.objection_to(id, antenna.at(wanted)) is none { return wanted }
  (leg, level) = (wanted.leg, level_of(wanted.height))
  for distance in 0..=top_level {
    if free_mount(plan, id, antenna, leg, level - distance) is some(mount) { return mount }
    if free_mount(plan, id, antenna, leg, level + distance) is some(mount) { return mount }
  }

  none
}

// Goes up by some levels, or down if that's negative, and on past any bracket that's there.
pub fn next_free(plan: Plan, id: Id, from: Mount, levels: Int) -> Mount? {
  antenna = try plan.antennas.get(id)
  start = level_of(from.height) + levels
  for distance in 0..=top_level {
    level = if levels > 0 { start + distance } else { start - distance }
    if free_mount(plan, id, antenna, from.leg, level) is some(mount) { return mount }
  }

  none
}
