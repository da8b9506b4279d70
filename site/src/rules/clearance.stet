// What's in an antenna's way, and what it's in the way of.
import ./antenna { Antenna, Mount }
import ./footprint { Footprint, footprint, headroom, meets_steel, stays_near }
import ./geometry { Solid }
import ./plan { Id, Plan }
import ./tower { Tower }

// An id is that of the other antenna.
pub type Obstruction =
  | steel_in_beam
  | touches_steel
  | beam_blocked_by(Id)
  | blocks_beam_of(Id)
  | touches(Id)

pub fn Obstruction.other(self) -> Id? {
  match self {
    :steel_in_beam | :touches_steel => none
    :beam_blocked_by(id) | :blocks_beam_of(id) | :touches(id) => id
  }
}

// Neither antenna, nor its arm, meets the other one, its arm or its beam. Two beams may cross.
spec fn keep_apart(first: Footprint, second: Footprint) -> Bool {
  opaque
  keeps_out_of(first, second.beam)
    and keeps_out_of(second, first.beam)
    and keeps_out_of(first, second.body)
    and keeps_out_of(first, second.arm)
}

spec fn keeps_out_of(shape: Footprint, solid: Solid) -> Bool {
  not shape.body.meets(solid) and not shape.arm.meets(solid)
}

// Whether `other` leaves an antenna at `mount` alone. Its status makes no difference.
pub spec fn is_clear_of(tower: Tower, antenna: Antenna, mount: Mount, other: Antenna) -> Bool {
  there = other.mount else return true
  keep_apart(footprint(tower, antenna, mount), footprint(tower, other, there))
}

// Whether the antenna with this id would be clear of the steel and of all the others at `mount`.
pub spec fn is_clear(plan: Plan, id: Id, antenna: Antenna, mount: Mount) -> Bool {
  tower = plan.site.tower
  mine = footprint(tower, antenna, mount)
  not meets_steel(tower, mine.beam)
    and not meets_steel(tower, mine.body)
    and every other_id, other in plan.antennas {
      other_id == id or is_clear_of(tower, antenna, mount, other)
    }
}

// What would be wrong if the antenna with this id were at `mount`. Every other antenna on the tower
// is considered, whatever its status.
pub fn obstructions(plan: Plan, id: Id, antenna: Antenna, mount: Mount) -> List<Obstruction> {
  claim result.is_empty() == is_clear(plan, id, antenna, mount)

  tower = plan.site.tower
  mine = footprint(tower, antenna, mount)
  var found = List<Obstruction>()
  if meets_steel(tower, mine.beam) { found.push(:steel_in_beam) }
  if meets_steel(tower, mine.body) { found.push(:touches_steel) }
  spec misses_steel = found.is_empty()
  for other_id, other in plan.antennas {
    spec misses_those_done = every done_id, done in plan.antennas {
      _rest.has(done_id) or done_id == id or is_clear_of(tower, antenna, mount, done)
    }

    invariant found.is_empty() == (misses_steel and misses_those_done)

    other_mount = other.mount else continue
    proof far_apart_is_clear(tower, antenna, mount, other, other_mount)
    if other_id == id or are_far_apart(antenna, mount, other, other_mount) { continue }
    found.append(clashes(mine, footprint(tower, other, other_mount), other_id))
  }

  found
}

fn clashes(mine: Footprint, theirs: Footprint, other_id: Id) -> List<Obstruction> {
  claim result.is_empty() == keep_apart(mine, theirs)

  var found = List<Obstruction>()
  if theirs.is_in(mine.beam) { found.push(:beam_blocked_by(other_id)) }
  if mine.is_in(theirs.beam) { found.push(:blocks_beam_of(other_id)) }
  if mine.is_in(theirs.body) or mine.is_in(theirs.arm) { found.push(:touches(other_id)) }
  found
}

// Most pairs are at quite different heights, and this saves working out their shapes. The extra
// metre more than covers the beams' margins.
fn are_far_apart(first: Antenna, here: Mount, second: Antenna, there: Mount) -> Bool {
  extents = max(first.body.length(), first.bracket) + max(second.body.length(), second.bracket)
  (here.height - there.height).abs() * 2 > extents + 1.0
}

// That shortcut never hides an obstruction.
proof fn far_apart_is_clear(
  tower: Tower,
  first: Antenna,
  here: Mount,
  second: Antenna,
  there: Mount,
) {
  spec (mine, theirs) = (footprint(tower, first, here), footprint(tower, second, there))
  claim if are_far_apart(first, here, second, there) { keep_apart(mine, theirs) }

  (tall, other_tall) = (headroom(first), headroom(second))
  passes_by(mine, here, tall, theirs.beam, there, other_tall)
  passes_by(mine, here, tall, theirs.body, there, other_tall)
  passes_by(mine, here, tall, theirs.arm, there, other_tall)
  passes_by(theirs, there, other_tall, mine.beam, here, tall)
}

proof fn passes_by(
  shape: Footprint,
  here: Mount,
  tall: Int,
  solid: Solid,
  there: Mount,
  other_tall: Int,
) {
  require 0 <= tall <= 1000, 0 <= other_tall <= 1000
  require stays_near(shape.arm, here, tall), stays_near(shape.body, here, tall)
  require stays_near(solid, there, other_tall)
  claim if 2 * (here.height.units - there.height.units).abs() > tall + other_tall {
    keeps_out_of(shape, solid)
  }
}

// If one antenna finds nothing wrong with another, then that one finds nothing wrong with it.
pub proof fn clearance_is_mutual(tower: Tower, first: Antenna, second: Antenna) {
  claim if first.mount is some(here) and second.mount is some(there) {
    is_clear_of(tower, first, here, second) == is_clear_of(tower, second, there, first)
  }
}
