// The shapes of all but one antenna, worked out once for a search that tries that one many times.
import ./antenna { Antenna, Mount }
import ./clearance { are_far_apart, far_apart_is_clear, is_clear, is_clear_of, keep_apart }
import ./footprint { Footprint, footprint, meets_steel }
import ./plan { Id, Plan }
import ./tower { Tower }

data Neighbour { id: Id, antenna: Antenna, mount: Mount, shape: Footprint }

pub type Surroundings { pub readonly plan: Plan, pub readonly id: Id, neighbours: List<Neighbour> }

pub fn Surroundings.of(plan: Plan, id: Id) -> Surroundings {
  var neighbours = List<Neighbour>()
  for other_id, antenna in plan.antennas {
    if other_id != id and antenna.mount is some(mount) {
      shape = footprint(plan.site.tower, antenna, mount)
      neighbours.push(Neighbour { id: other_id, antenna, mount, shape })
    }
  }

  Surroundings { plan, id, neighbours }
}

// This stops at the first thing that's in the way.
pub fn Surroundings.leave_clear(self, antenna: Antenna, mount: Mount) -> Bool {
  mine = footprint(@plan.site.tower, antenna, mount)
  not @neighbours.any(it => it.obstructs(antenna, mount, mine)) and misses_site(@plan.site.tower, mine)
}

// The antennas that it wouldn't be clear of, or none if the ground or the steel is in the way too.
pub fn Surroundings.obstructors(self, antenna: Antenna, mount: Mount) -> List<Id>? {
  mine = footprint(@plan.site.tower, antenna, mount)
  if not misses_site(@plan.site.tower, mine) { return none }
  @neighbours.filter(it => it.obstructs(antenna, mount, mine)).map(it => it.id)
}

pub fn misses_site(tower: Tower, mine: Footprint) -> Bool {
  not mine.meets_ground and not meets_steel(tower, mine.beam) and not meets_steel(tower, mine.body)
}

fn Neighbour.obstructs(self, antenna: Antenna, mount: Mount, mine: Footprint) -> Bool {
  if are_far_apart(antenna, mount, @antenna, @mount) { return false }
  @shape.is_in(mine.beam) or mine.is_in(@shape.beam) or mine.is_in(@shape.body) or mine.is_in(@shape.arm)
}
