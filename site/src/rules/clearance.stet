// What's in an antenna's way, and what it's in the way of.
import ./antenna { Antenna, Mount }
import ./footprint { Footprint, footprint, headroom, meets_steel, same_shape, stays_near }
import ./geometry { Solid }
import ./plan { Id, Plan }
import ./tower { Tower }

// An id is that of the other antenna.
pub type Obstruction =
  | ground_in_beam
  | steel_in_beam
  | own_arm_in_beam
  | touches_steel
  | beam_blocked_by(Id)
  | blocks_beam_of(Id)
  | touches(Id)

pub fn Obstruction.other(self) -> Id? {
  match self {
    :ground_in_beam | :steel_in_beam | :own_arm_in_beam | :touches_steel => none
    :beam_blocked_by(id) | :blocks_beam_of(id) | :touches(id) => id
  }
}

// Neither antenna, nor its arm, meets the other one, its arm or its beam. Two beams may cross.
pub spec fn keep_apart(first: Footprint, second: Footprint) -> Bool {
  opaque
  keeps_out_of(first, second.beam)
    and keeps_out_of(second, first.beam)
    and keeps_out_of(first, second.body)
    and keeps_out_of(first, second.arm)
}

spec fn keeps_out_of(shape: Footprint, solid: Solid) -> Bool {
  not shape.body.meets(solid) and not shape.arm.meets(solid)
}

// Whether `other` leaves an antenna at `mount` alone. Its status makes no difference.
pub spec fn is_clear_of(tower: Tower, antenna: Antenna, mount: Mount, other: Antenna) -> Bool {
  there = other.mount else return true
  keep_apart(footprint(tower, antenna, mount), footprint(tower, other, there))
}

// Whether the antenna with this id would be clear of the ground, the steel and all the others, with
// its own arm out of its beam. It's fixed to that arm, so it's never said to strike it.
pub spec fn is_clear(plan: Plan, id: Id, antenna: Antenna, mount: Mount) -> Bool {
  tower = plan.site.tower
  mine = footprint(tower, antenna, mount)
  not mine.meets_ground
    and not meets_steel(tower, mine.beam)
    and not mine.arm.meets(mine.beam)
    and not meets_steel(tower, mine.body)
    and every other_id, other in plan.antennas {
      other_id == id or is_clear_of(tower, antenna, mount, other)
    }
}

// Whether one obstruction is really there.
spec fn Obstruction.applies(self, plan: Plan, id: Id, mine: Footprint) -> Bool {
  tower = plan.site.tower
  match self {
    :ground_in_beam => mine.meets_ground
    :steel_in_beam => meets_steel(tower, mine.beam)
    :own_arm_in_beam => mine.arm.meets(mine.beam)
    :touches_steel => meets_steel(tower, mine.body)
    :beam_blocked_by(other_id) | :blocks_beam_of(other_id) | :touches(other_id) => other_id != id
      and plan.antennas.get(other_id) is some(other)
      and other.mount is some(there)
      and @is_between(mine, footprint(tower, other, there))
  }
}

spec fn Obstruction.is_between(self, mine: Footprint, theirs: Footprint) -> Bool {
  match self {
    :ground_in_beam | :steel_in_beam | :own_arm_in_beam | :touches_steel => false
    :beam_blocked_by(_) => not keeps_out_of(theirs, mine.beam)
    :blocks_beam_of(_) => not keeps_out_of(mine, theirs.beam)
    :touches(_) => not keeps_out_of(mine, theirs.body) or not keeps_out_of(mine, theirs.arm)
  }
}

// The specs above say what's meant, and the page runs the two sets of checks below. `obstructions`
// lists all that fail, in this order, and a search stops at the first that it finds.

// These are the checks on an antenna that has the tower to itself.
table LoneCheck   | obstruction: Obstruction {
  beam_and_ground | :ground_in_beam
  beam_and_steel  | :steel_in_beam
  beam_and_arm    | :own_arm_in_beam
  body_and_steel  | :touches_steel
}

fn LoneCheck.is_failed_by(self, tower: Tower, mine: Footprint) -> Bool {
  match self {
    :beam_and_ground => mine.meets_ground
    :beam_and_steel => meets_steel(tower, mine.beam)
    :beam_and_arm => mine.arm.meets(mine.beam)
    :body_and_steel => meets_steel(tower, mine.body)
  }
}

// These are the checks on an antenna and one other.
type PairCheck = my_beam | their_beam | contact

fn PairCheck.is_failed_by(self, mine: Footprint, theirs: Footprint) -> Bool {
  match self {
    :my_beam => theirs.is_in(mine.beam)
    :their_beam => mine.is_in(theirs.beam)
    :contact => mine.is_in(theirs.body) or mine.is_in(theirs.arm)
  }
}

fn PairCheck.obstruction(self, other_id: Id) -> Obstruction {
  match self {
    :my_beam => :beam_blocked_by(other_id)
    :their_beam => :blocks_beam_of(other_id)
    :contact => :touches(other_id)
  }
}

// Working out the steel's shape is slow, so a search leaves those checks until last.
const quickest_first = LoneCheck.all.sorted_by(check => check is :beam_and_steel | :body_and_steel)

pub fn is_clear_alone(tower: Tower, mine: Footprint) -> Bool {
  claim result == every check: LoneCheck { not check.is_failed_by(tower, mine) }

  not quickest_first.any(check => check.is_failed_by(tower, mine))
}

pub fn have_clash(mine: Footprint, theirs: Footprint) -> Bool {
  claim result == not keep_apart(mine, theirs)

  PairCheck.all.any(check => check.is_failed_by(mine, theirs))
}

// What would be wrong if the antenna with this id were at `mount`. Every other antenna on the tower
// is considered, whatever its status.
pub fn obstructions(plan: Plan, id: Id, antenna: Antenna, mount: Mount) -> List<Obstruction> {
  claim result.is_empty() == is_clear(plan, id, antenna, mount)
  claim every it: Obstruction {
    result.has(it) == it.applies(plan, id, footprint(plan.site.tower, antenna, mount))
  }

  tower = plan.site.tower
  mine = footprint(tower, antenna, mount)
  var found = List<Obstruction>()
  for check in LoneCheck.all {
    if check.is_failed_by(tower, mine) { found.push(check.obstruction) }
  }

  for other_id, other in plan.antennas {
    invariant every it: Obstruction {
      is_to_come = it.other() is some(named) and _rest.has(named)
      found.has(it) == (it.applies(plan, id, mine) and not is_to_come)
    }

    other_mount = other.mount else continue
    proof far_apart_is_clear(tower, antenna, mount, other, other_mount)
    if other_id == id or are_far_apart(antenna, mount, other, other_mount) { continue }
    found.append(clashes(mine, footprint(tower, other, other_mount), other_id))
  }

  found
}

fn clashes(mine: Footprint, theirs: Footprint, other_id: Id) -> List<Obstruction> {
  claim result.is_empty() == keep_apart(mine, theirs)
  claim every it: Obstruction {
    result.has(it) == (it.other() == other_id and it.is_between(mine, theirs))
  }

  var found = List<Obstruction>()
  for check in PairCheck.all {
    if check.is_failed_by(mine, theirs) { found.push(check.obstruction(other_id)) }
  }

  found
}

// Most pairs are at quite different heights, and this saves working out their shapes. The extra
// metre more than covers the beams' margins.
pub fn are_far_apart(first: Antenna, here: Mount, second: Antenna, there: Mount) -> Bool {
  extents = max(first.body.length(), first.bracket) + max(second.body.length(), second.bracket)
  (here.height - there.height).abs() * 2 > extents + 1.0
}

// That shortcut never hides an obstruction.
pub proof fn far_apart_is_clear(
  tower: Tower,
  first: Antenna,
  here: Mount,
  second: Antenna,
  there: Mount,
) {
  spec (mine, theirs) = (footprint(tower, first, here), footprint(tower, second, there))
  claim if are_far_apart(first, here, second, there) { keep_apart(mine, theirs) }

  (tall, other_tall) = (headroom(first), headroom(second))
  passes_by(mine, here, tall, theirs.beam, there, other_tall)
  passes_by(mine, here, tall, theirs.body, there, other_tall)
  passes_by(mine, here, tall, theirs.arm, there, other_tall)
  passes_by(theirs, there, other_tall, mine.beam, here, tall)
}

proof fn passes_by(
  shape: Footprint,
  here: Mount,
  tall: Int,
  solid: Solid,
  there: Mount,
  other_tall: Int,
) {
  require 0 <= tall <= 1000, 0 <= other_tall <= 1000
  require stays_near(shape.arm, here, tall), stays_near(shape.body, here, tall)
  require stays_near(solid, there, other_tall)
  claim if 2 * (here.height.units - there.height.units).abs() > tall + other_tall {
    keeps_out_of(shape, solid)
  }
}

// In a rigger's terms, and without the shapes: the lower edge of an antenna that's called clear is
// at least 0.2 m above the ground.
pub proof fn clear_is_above_ground(plan: Plan, id: Id, antenna: Antenna, mount: Mount) {
  spec tall = match antenna.body {
    :dish(diameter) => diameter.units
    :panel(_, length) => length.units
  }

  claim if is_clear(plan, id, antenna, mount) { 2 * mount.height.units - tall >= 2 * 20 }
}

// No arm on the tower is in a beam that's called clear, whoever's arm it is.
pub proof fn clear_beam_has_no_arm_in_it(plan: Plan, id: Id) {
  spec tower = plan.site.tower
  claim if plan.antennas.get(id) is some(antenna)
      and antenna.mount is some(here)
      and is_clear(plan, id, antenna, here) {
    every _, owner in plan.antennas {
      if owner.mount is some(there) {
        not footprint(tower, owner, there).arm.meets(footprint(tower, antenna, here).beam)
      }
    }
  }
}

// If one antenna finds nothing wrong with another, then that one finds nothing wrong with it.
pub proof fn clearance_is_mutual(tower: Tower, first: Antenna, second: Antenna) {
  claim if first.mount is some(here) and second.mount is some(there) {
    is_clear_of(tower, first, here, second) == is_clear_of(tower, second, there, first)
  }
}

// Marking an antenna for removal takes away no obstruction, and adds none.
pub proof fn leaving_still_obstructs(
  before: Plan,
  after: Plan,
  marked_id: Id,
  id: Id,
  antenna: Antenna,
  mount: Mount,
) {
  require before.antennas.has(marked_id), before.antennas[marked_id].mount is not none

  spec marked = Antenna { ..before.antennas[marked_id], status: :leaving, agreed: none }

  require after.is_like(before, marked_id, marked)

  claim every it: Obstruction {
    obstructions(after, id, antenna, mount).has(it)
      == obstructions(before, id, antenna, mount).has(it)
  }

  claim is_clear(after, id, antenna, mount) == is_clear(before, id, antenna, mount)

  same_shape(before.site.tower, before.antennas[marked_id], marked)
  prove after.antennas.get(marked_id) == marked
  prove every other: Id {
    other == marked_id or after.antennas.get(other) == before.antennas.get(other)
  }
}
