// The wind's leverage on all of a plan's antennas, from each direction that's tested.
import ./antenna { Antenna, Status }
import ./plan { Id, Plan }
import ./units { Bearing }
import ./wind { Wind }

pub const direction_step = 15
pub const direction_count = 24

pub type Direction = Int where 0 <= it < direction_count

// The bearing that the wind comes from.
pub fn wind_from(direction: Direction) -> Bearing { direction * direction_step }

// The tested winds go right round the compass, 15° apart.
pub proof fn winds_go_right_round() {
  claim direction_count == 24
  claim every direction: Direction { wind_from(direction) == 15 * direction }
}

// Every antenna on the tower counts in full. None is taken to shelter another.
pub fn load_from(plan: Plan, direction: Direction) -> Int {
  plan.antennas.values().sum(antenna => plan.site.wind.moment_on(antenna, wind_from(direction)))
}

// The load from each direction, in order.
pub fn loads(plan: Plan) -> List<Int> {
  claim result.size == direction_count
  claim every direction: Direction { result[direction] == load_from(plan, direction) }

  List.filled_by(direction_count, direction => load_from(plan, direction))
}

// The part of a load that comes from antennas with one status.
pub fn share_of(plan: Plan, status: Status, direction: Direction) -> Int {
  plan.antennas.values()
    .filter(antenna => antenna.status == status)
    .sum(antenna => plan.site.wind.moment_on(antenna, wind_from(direction)))
}

// The part of a load that comes from some of the antennas.
pub spec fn load_of(plan: Plan, ids: [Id], direction: Direction) -> Int {
  plan.antennas.keys().sum(id => if ids.has(id) {
    plan.site.wind.moment_on(plan.antennas[id], wind_from(direction))
  } else {
    0
  })
}

pub fn loads_of(plan: Plan, ids: [Id]) -> List<Int> {
  claim result.size == direction_count
  claim every direction: Direction { result[direction] == load_of(plan, ids, direction) }

  chosen = plan.antennas.keys().filter(id => ids.has(id))
  List.filled_by(
    direction_count,
    direction => chosen.sum(
      id => plan.site.wind.moment_on(plan.antennas[id], wind_from(direction))
    ),
  )
}

pub data Peak { direction: Direction, load: Int }

// The worst direction, or the first of them if there's a tie.
pub fn peak_of(loads: [Int]) -> Peak {
  require loads.size == direction_count
  claim result.load == loads[result.direction]
  claim every load in loads { load <= result.load }

  var peak = Peak { direction: 0, load: loads[0] }
  for direction, load in loads {
    if load > peak.load { peak = Peak { direction, load } }
  }

  peak
}

// One antenna's load in whichever wind is worst for it.
pub fn most_added_by(antenna: Antenna, wind: Wind) -> Int {
  peak_of(
    List.filled_by(direction_count, direction => wind.moment_on(antenna, wind_from(direction)))
  ).load
}

pub spec fn is_within_allowance(plan: Plan) -> Bool {
  every direction: Direction {
    load_from(plan, direction) <= plan.site.allowance.units * 100
  }
}

pub fn is_overloaded(plan: Plan) -> Bool {
  claim result == not is_within_allowance(plan)

  peak_of(loads(plan)).load > plan.site.limit()
}

// With `load_after`, this fixes the total: it's nothing until an antenna goes up.
pub proof fn bare_tower_has_no_load(plan: Plan, direction: Direction) {
  claim if every _, antenna in plan.antennas { antenna.mount is none } {
    load_from(plan, direction) == 0
  }
}

// Replacing one antenna changes a load by the difference between the two.
pub proof fn load_after(before: Plan, after: Plan, id: Id, antenna: Antenna, direction: Direction) {
  require before.antennas.has(id), after.is_like(before, id, antenna)

  spec wind = before.site.wind
  spec from = wind_from(direction)
  claim load_from(after, direction)
    == load_from(before, direction)
      - wind.moment_on(before.antennas[id], from)
      + wind.moment_on(antenna, from)
}

// Marking an antenna for removal frees none of the allowance.
pub proof fn leaving_still_counts(before: Plan, after: Plan, id: Id, direction: Direction) {
  require before.antennas.has(id), before.antennas[id].mount is not none

  spec marked = Antenna { ..before.antennas[id], status: :leaving, agreed: none }

  require after.is_like(before, id, marked)

  claim load_from(after, direction) == load_from(before, direction)

  load_after(before, after, id, marked, direction)
}

// Whether `after` has the antennas of `before`, apart from those that have gone.
pub spec fn is_left_after(after: Plan, before: Plan, gone: [Id]) -> Bool {
  after.antennas.entry_list()
    == before.antennas.entry_list().filter(entry => not gone.has(entry.key))
}

// Removing some antennas takes just their part from a load.
pub proof fn load_without(before: Plan, after: Plan, gone: [Id], direction: Direction) {
  require is_left_after(after, before, gone), after.site.wind == before.site.wind
  claim load_from(after, direction)
    == load_from(before, direction) - load_of(before, gone, direction)
}
