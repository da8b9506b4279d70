// Decides whether a mount would work for a newcomer, with everything else left where it is.
import ./antenna { Antenna, Mount }
import ./clearance { is_clear, obstructions }
import ./footprint
import ./load { Direction, direction_count, is_within_allowance, load_from, wind_from }
import ./plan { Id, Plan }

// Where several things are wrong, the verdict is the first of them.
pub table Verdict | label: Str {
  workable        | "Workable"
  no_room         | "No room for the bracket"
  out_of_range    | "Outside its height range"
  obstructed      | "Obstructed"
  overloaded      | "Over the allowance"
}

// Holds what's the same for every mount that's tried.
pub type Judge {
  pub readonly plan: Plan,
  pub readonly id: Id,
  pub readonly antenna: Antenna,
  others: List<Int>,
}
  claim @plan.antennas.get(@id) == @antenna
  // `others` has the load without this antenna.
  claim @others.size == direction_count
  claim every direction: Direction {
    @others[direction]
      == load_from(@plan, direction) - @plan.site.wind.moment_on(@antenna, wind_from(direction))
  }

pub fn Judge.of(plan: Plan, id: Id) -> Judge? {
  claim (result is none) == not plan.antennas.has(id)
  claim if result is some(judge) { identical(judge.plan, plan) and judge.id == id }

  antenna = try plan.antennas.get(id)
  others = List.filled_by(
    direction_count,
    direction => load_from(plan, direction)
      - plan.site.wind.moment_on(antenna, wind_from(direction)),
  )
  Judge { plan, id, antenna, others }
}

// The whole tower's load from one direction, if the antenna were at `mount`.
pub fn Judge.load_with(self, mount: Mount, direction: Direction) -> Int {
  @others[direction] + @plan.site.wind.moment_on(@antenna.at(mount), wind_from(direction))
}

pub fn Judge.loads_with(self, mount: Mount) -> List<Int> {
  List.filled_by(direction_count, direction => @load_with(mount, direction))
}

pub spec fn Judge.would_work(self, mount: Mount) -> Bool {
  @plan.has_room(@id, @antenna.at(mount))
    and @antenna.lowest <= mount.height <= @antenna.highest
    and is_clear(@plan, @id, @antenna, mount)
    and every direction: Direction {
      @load_with(mount, direction) <= @plan.site.allowance.units * 100
    }
}

// Whether the bracket has room and the load is within the allowance, whatever is in the way.
pub fn Judge.can_carry(self, mount: Mount) -> Bool {
  spec is_light_enough = every direction: Direction {
    @load_with(mount, direction) <= @plan.site.allowance.units * 100
  }

  claim result == (@plan.has_room(@id, @antenna.at(mount)) and is_light_enough)

  if @plan.objection_to(@id, @antenna.at(mount)) is not none { return false }
  for direction in 0..direction_count {
    if @load_with(mount, direction) > @plan.site.limit() { return false }
  }

  true
}

pub fn Judge.verdict(self, mount: Mount) -> Verdict {
  claim (result == :workable) == @would_work(mount)

  if @plan.objection_to(@id, @antenna.at(mount)) is not none { return :no_room }
  if not (@antenna.lowest <= mount.height <= @antenna.highest) { return :out_of_range }
  if not obstructions(@plan, @id, @antenna, mount).is_empty() { return :obstructed }
  for direction in 0..direction_count {
    if @load_with(mount, direction) > @plan.site.limit() { return :overloaded }
  }

  :workable
}

// Once a newcomer has been moved to a mount that was judged to work, the load of the whole tower,
// totalled afresh, is within the allowance from every direction.
pub proof fn working_mount_never_overloads(judge: Judge, mount: Mount, after: Plan) {
  require judge.would_work(mount), after.is_like(judge.plan, judge.id, judge.antenna.at(mount))
  claim is_within_allowance(after)

  prove every direction: Direction {
    load_from(after, direction) == judge.load_with(mount, direction)
  } by {
    load.load_after(judge.plan, after, judge.id, judge.antenna.at(mount), direction)
  }
}

// What "Works" means for a newcomer, in terms of the plan alone. Its bracket has room in any plan.
pub spec fn works(plan: Plan, id: Id) -> Bool {
  antenna = plan.antennas.get(id) else return false
  mount = antenna.mount else return false
  is_clear(plan, id, antenna, mount)
    and antenna.lowest <= mount.height <= antenna.highest
    and is_within_allowance(plan)
}

// A mount is judged to work just when the newcomer works once it has been moved there.
pub proof fn verdict_comes_true(judge: Judge, mount: Mount, after: Plan) {
  spec moved = Antenna { ..judge.antenna, mount }

  require after.is_like(judge.plan, judge.id, moved)

  claim judge.would_work(mount) == works(after, judge.id)

  prove every direction: Direction {
    load_from(after, direction) == judge.load_with(mount, direction)
  } by {
    load.load_after(judge.plan, after, judge.id, moved, direction)
  }

  footprint.same_shape(after.site.tower, judge.antenna, moved)
  prove after.antennas.get(judge.id) == moved
  prove every id: Id {
    id == judge.id or after.antennas.get(id) == judge.plan.antennas.get(id)
  }

  prove judge.plan.has_room(judge.id, moved)
  prove is_clear(after, judge.id, moved, mount)
    == is_clear(judge.plan, judge.id, judge.antenna, mount)
}

// Moving one newcomer to a mount that was judged to work never spoils another that was working.
pub proof fn working_mount_spoils_nothing(judge: Judge, mount: Mount, after: Plan, other_id: Id) {
  spec moved = Antenna { ..judge.antenna, mount }

  require judge.would_work(mount), after.is_like(judge.plan, judge.id, moved)

  claim if works(judge.plan, other_id) { works(after, other_id) }

  verdict_comes_true(judge, mount, after)
  prove after.antennas.get(judge.id) == moved
  prove every id: Id {
    id == judge.id or after.antennas.get(id) == judge.plan.antennas.get(id)
  }

  if after.antennas.get(other_id) is some(other) {
    clearance.clearance_is_mutual(after.site.tower, moved, other)
  }
}
