// What's in an antenna's way, and what it's in the way of.
import ./antenna { Antenna, Mount }
import ./footprint { Footprint, footprint, meets_steel }
import ./plan { Id, Plan }
import ./tower { Tower }

// An id is that of the other antenna.
pub type Obstruction =
  | steel_in_beam
  | touches_steel
  | beam_blocked_by(Id)
  | blocks_beam_of(Id)
  | touches(Id)

pub fn Obstruction.other(self) -> Id? {
  match self {
    :steel_in_beam | :touches_steel => none
    :beam_blocked_by(id) | :blocks_beam_of(id) | :touches(id) => id
  }
}

// What would be wrong if the antenna with this id were at `mount`. Every other antenna on the tower
// is considered, whatever its status.
pub fn obstructions(plan: Plan, id: Id, antenna: Antenna, mount: Mount) -> List<Obstruction> {
  tower = plan.site.tower
  mine = footprint(tower, antenna, mount)
  var found = List<Obstruction>()
  if meets_steel(tower, mine.beam) { found.push(:steel_in_beam) }
  if meets_steel(tower, mine.body) { found.push(:touches_steel) }
  for other_id, other in plan.antennas {
    other_mount = other.mount else continue
    if other_id == id or are_far_apart(antenna, mount, other, other_mount) { continue }
    theirs = footprint(tower, other, other_mount)
    if theirs.is_in(mine.beam) { found.push(:beam_blocked_by(other_id)) }
    if mine.is_in(theirs.beam) { found.push(:blocks_beam_of(other_id)) }
    if mine.is_in(theirs.body) or mine.is_in(theirs.arm) { found.push(:touches(other_id)) }
  }

  found
}

// Most pairs are at quite different heights, and this saves working out their shapes. The extra
// metre more than covers the beams' margins.
fn are_far_apart(first: Antenna, here: Mount, second: Antenna, there: Mount) -> Bool {
  extents = max(first.body.length(), first.bracket) + max(second.body.length(), second.bracket)
  (here.height - there.height).abs() * 2 > extents + 1.0
}
