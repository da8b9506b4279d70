// The shapes of all but one antenna, worked out once for a search that tries that one many times.
import ./antenna { Antenna, Mount }
import ./clearance {
  are_far_apart, far_apart_is_clear, have_clash, is_clear, is_clear_alone, is_clear_of, keep_apart,
}
import ./footprint { Footprint, footprint }
import ./plan { Id, Plan }
import ./tower { Tower }

data Neighbour { id: Id, antenna: Antenna, mount: Mount, shape: Footprint }

pub type Surroundings { pub readonly plan: Plan, pub readonly id: Id, neighbours: List<Neighbour> }
  claim every it in @neighbours {
    it.id != @id
      and @plan.antennas.get(it.id) == it.antenna
      and it.antenna.mount == it.mount
      and identical(it.shape, footprint(@plan.site.tower, it.antenna, it.mount))
  }
  claim every id, antenna in @plan.antennas {
    id == @id or antenna.mount is none or any it in @neighbours { it.id == id }
  }

pub fn Surroundings.of(plan: Plan, id: Id) -> Surroundings {
  claim identical(result.plan, plan) and result.id == id

  var neighbours = List<Neighbour>()
  for other_id, antenna in plan.antennas {
    if other_id != id and antenna.mount is some(mount) {
      shape = footprint(plan.site.tower, antenna, mount)
      neighbours.push(Neighbour { id: other_id, antenna, mount, shape })
    }
  }

  Surroundings { plan, id, neighbours }
}

// This stops at the first thing that's in the way.
pub fn Surroundings.leave_clear(self, antenna: Antenna, mount: Mount) -> Bool {
  claim result == is_clear(@plan, @id, antenna, mount)

  mine = footprint(@plan.site.tower, antenna, mount)
  not @neighbours.any(it => it.obstructs(antenna, mount, mine))
    and is_clear_alone(@plan.site.tower, mine)
}

// The antennas that it wouldn't be clear of, or none if it wouldn't be clear even without them.
pub fn Surroundings.obstructors(self, antenna: Antenna, mount: Mount) -> List<Id>? {
  spec tower = @plan.site.tower
  claim (result is none) == not is_clear_alone(tower, footprint(tower, antenna, mount))
  claim if result is some(ids) {
    every id, other in @plan.antennas {
      ids.has(id) == (id != @id and not is_clear_of(tower, antenna, mount, other))
    }
  }

  mine = footprint(@plan.site.tower, antenna, mount)
  if not is_clear_alone(@plan.site.tower, mine) { return none }
  @neighbours.filter(it => it.obstructs(antenna, mount, mine)).map(it => it.id)
}

fn Neighbour.obstructs(self, antenna: Antenna, mount: Mount, mine: Footprint) -> Bool {
  claim every tower: Tower {
    if identical(mine, footprint(tower, antenna, mount))
        and identical(@shape, footprint(tower, @antenna, @mount)) {
      result == not keep_apart(mine, @shape)
    }
  } by {
    far_apart_is_clear(tower, antenna, mount, @antenna, @mount)
  }

  not are_far_apart(antenna, mount, @antenna, @mount) and have_clash(mine, @shape)
}
