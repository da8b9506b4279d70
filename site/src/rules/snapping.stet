// Finds room for a bracket near where someone wants it.
import ./antenna { Antenna, Mount }
import ./plan { Id, Plan }
import ./survey { Level, mount_at }
import ./tower { Leg }

pub fn level_near(height: F64) -> Level { (height * 10.0).round().to_int_clamped(0, 1500) }

fn level_of(mount: Mount) -> Int { (mount.height.units + 5) / 10 }

fn free_mount(plan: Plan, id: Id, antenna: Antenna, leg: Leg, level: Int) -> Mount? {
  mount = mount_at(leg, try Level.of(level))
  if plan.objection_to(id, antenna.at(mount)) is none { mount } else { none }
}

// The mount that's wanted if there's room there. Otherwise it's the closest free level of that leg,
// or the lower of two that are as close.
pub fn nearest_free(plan: Plan, id: Id, wanted: Mount) -> Mount? {
  antenna = try plan.antennas.get(id)
  if plan.objection_to(id, antenna.at(wanted)) is none { return wanted }
  (leg, level) = (wanted.leg, level_of(wanted))
  for distance in 0..=1500 {
    if free_mount(plan, id, antenna, leg, level - distance) is some(mount) { return mount }
    if free_mount(plan, id, antenna, leg, level + distance) is some(mount) { return mount }
  }

  none
}

// Goes up by some levels, or down if that's negative, and on past any bracket that's there.
pub fn next_free(plan: Plan, id: Id, from: Mount, levels: Int) -> Mount? {
  antenna = try plan.antennas.get(id)
  start = level_of(from) + levels
  for distance in 0..=1500 {
    level = if levels > 0 { start + distance } else { start - distance }
    if free_mount(plan, id, antenna, from.leg, level) is some(mount) { return mount }
  }

  none
}
