// A site and the antennas on it. Only the functions here can change a plan, and each is proved to
// keep the claims below, so no part of the page can show or save a plan that breaks them.
import json { Json }
import ./antenna { Antenna, Arm, Mount }
import ./site { Site }
import ./step { Step, is_step }
import ./tower { Height }

pub type Id = Int

pub type Plan { pub readonly site: Site, pub readonly antennas: Map<Id, Antenna>, next_id: Id }
  // No two brackets share a length of a leg, whatever their antennas' status.
  // allow(slow-guard): A tower holds dozens of antennas, so testing each pair takes no time.
  claim every id, antenna in @antennas {
    every other_id, other in @antennas { id == other_id or not antenna.shares_leg_with(other) }
  }
  // Every bracket is wholly on a leg that the tower has.
  claim every _, antenna in @antennas { antenna.fits(@site.tower) }
  claim every id, _ in @antennas { id < @next_id }
  // Only `amend` can turn an antenna. That goes for a method that's added later too.
  claim every pub method except [amend] { @keeps_aims_of(old self) }
  // Likewise, only `change_site` can change the allowance, and only `remove` can lose an antenna.
  claim every pub method except [change_site] { @site == old @site }
  claim every pub method except [remove] {
    every id, _ in old @antennas { @antennas.has(id) }
  }
  // An agreed mount outlasts moves, and changes to the site or to other antennas.
  claim every pub method except [amend, mark_agreed, forget_agreed] {
    every id, was in old @antennas {
      if @antennas.get(id) is some(now) { now.agreed == was.agreed }
    }
  }

// Saved text that breaks one of those claims isn't read.
pub Plan is Json

// Why a plan wasn't changed. A name is that of the antenna that's in the way.
pub type Refusal =
  | off_the_tower
  | bracket_taken(name: Text)
  | would_strand(name: Text)
  | not_a_newcomer
  | unknown_antenna
  | not_placed
  | between_steps

pub fn Plan.new(site: Site) -> Plan { Plan { site, antennas: Map(), next_id: 1 } }

// Whether `antenna` could be in the plan under `id`, in place of any antenna that has that id now.
pub spec fn Plan.has_room(self, id: Id, antenna: Antenna) -> Bool {
  antenna.fits(@site.tower)
    and every other_id, other in @antennas { other_id == id or not antenna.shares_leg_with(other) }
}

// Whether this plan is `before` with `antenna` under `id`, and nothing else changed.
pub spec fn Plan.is_like(self, before: Plan, id: Id, antenna: Antenna) -> Bool {
  @site == before.site
    and @antennas.entry_list() == SpecMap.of(before.antennas).with_entry(id, antenna).entry_list()
}

// Whether each antenna that's in both plans has the same bearing in both.
pub spec fn Plan.keeps_aims_of(self, before: Plan) -> Bool {
  every id, was in before.antennas {
    if @antennas.get(id) is some(now) { now.bearing == was.bearing }
  }
}

pub fn Plan.objection_to(self, id: Id, antenna: Antenna) -> Refusal? {
  claim (result is none) == @has_room(id, antenna)

  if not antenna.fits(@site.tower) { return :off_the_tower }
  for other_id, other in @antennas {
    if other_id != id and antenna.shares_leg_with(other) { return :bracket_taken(other.name) }
  }

  none
}

pub fn Plan.add(edit self, antenna: Antenna) -> ignorable Id {
  claim never panics
  claim succeeds == (old self).has_room(old @next_id, antenna)
  claim if fails { identical(self, old self) } else { @antennas.get(result) == antenna }
  claim if succeeds { not old @antennas.has(result) }
  claim every id, other in old @antennas { @antennas.get(id) == other }

  // A file may have `next_id` at the end of its range. From then on, the gaps below it are used.
  has_run_out = @next_id == Int.max_value()
  id = if has_run_out { @lowest_free_id() } else { @next_id }
  if @objection_to(id, antenna) is some(refusal) { fail refusal }
  if not has_run_out { @next_id += 1 }
  @antennas[id] = antenna
  id
}

fn Plan.lowest_free_id(self) -> Id {
  claim never panics
  claim not @antennas.has(result) and result <= @antennas.size + 1

  var id = 1
  while @antennas.has(id) {
    // Each id so far is another antenna's, so there are at least that many antennas.
    proof pigeonhole(range_list(1, id + 1), used => used, @antennas.keys())
    id += 1
  }

  id
}

// Replaces what was entered about an antenna. This is the only method that can change a bearing.
pub fn Plan.amend(edit self, id: Id, antenna: Antenna) {
  claim succeeds == (old @antennas.has(id) and (old self).has_room(id, antenna))
  claim if fails { identical(self, old self) } else { @antennas.get(id) == antenna }
  claim every other: Id {
    other == id or @antennas.get(other) == old @antennas.get(other)
  }

  if not @antennas.has(id) { fail Refusal.unknown_antenna }
  if @objection_to(id, antenna) is some(refusal) { fail refusal }
  @antennas[id] = antenna
}

// Moves a newcomer to a mount, or off the tower if that's none.
pub fn Plan.move(edit self, id: Id, mount: Mount?) {
  // Whether or not it succeeds, every antenna is still aimed as it was.
  claim every any_id, before in old @antennas { @antennas.get(any_id)?.bearing == before.bearing }

  // Nothing changes but that one mount, and a newcomer is only refused where there's no room.
  claim @site == old @site
  claim every other: Id {
    other == id or @antennas.get(other) == old @antennas.get(other)
  }

  claim if fails { identical(self, old self) }
  claim if old @antennas.get(id) is some(before) and before.status == :newcomer {
    succeeds == (old self).has_room(id, Antenna { ..before, mount })
      and (fails or @is_like(old self, id, Antenna { ..before, mount }))
  } else {
    fails
  }

  antenna = @antennas.get(id) else fail Refusal.unknown_antenna
  if antenna.status != :newcomer { fail Refusal.not_a_newcomer }
  @amend(id, Antenna { ..antenna, mount })
}

// Gives a newcomer an arm, a highest height and a mount, all at once.
pub fn Plan.adjust(edit self, id: Id, arm: Arm, highest: Height, mount: Mount?) {
  require @antennas.get(id) is some(it) and it.status == :newcomer and it.lowest <= highest

  spec adjusted = Antenna { ..old @antennas[id], arm, highest, mount }
  claim succeeds == (old self).has_room(id, adjusted)
  claim if fails { identical(self, old self) } else { @is_like(old self, id, adjusted) }

  antenna = Antenna { ..@antennas[id], arm, highest, mount }
  if @objection_to(id, antenna) is some(refusal) { fail refusal }
  @antennas[id] = antenna
}

// Records where a newcomer is as its agreed mount, whether or not it works there.
pub fn Plan.mark_agreed(edit self, id: Id) {
  claim if fails { identical(self, old self) }
  claim if old @antennas.get(id) is some(before)
      and before.status == :newcomer
      and before.mount is some(mount)
      and is_step(mount) {
    succeeds and @is_like(old self, id, Antenna { ..before, agreed: mount })
  } else {
    fails
  }

  antenna = @antennas.get(id) else fail Refusal.unknown_antenna
  if antenna.status != :newcomer { fail Refusal.not_a_newcomer }
  mount = antenna.mount else fail Refusal.not_placed
  step = Step.of(mount) else fail Refusal.between_steps
  @antennas[id] = Antenna { ..antenna, agreed: step }
}

pub fn Plan.forget_agreed(edit self, id: Id) {
  claim if old @antennas.get(id) is some(before) {
    @is_like(old self, id, Antenna { ..before, agreed: none })
  } else {
    identical(self, old self)
  }

  antenna = @antennas.get(id) else return
  @antennas[id] = Antenna { ..antenna, agreed: none }
}

pub fn Plan.remove(edit self, id: Id) {
  claim not @antennas.has(id)
  claim every other: Id {
    other == id or @antennas.get(other) == old @antennas.get(other)
  }

  @antennas.retain((other, _) => other != id)
}

// Refuses a tower that's too short for an antenna, or that lacks its leg.
pub fn Plan.change_site(edit self, site: Site) {
  claim succeeds == every _, antenna in old @antennas { antenna.fits(site.tower) }
  claim @site == if fails { old @site } else { site }
  claim identical(@antennas, old @antennas)

  for _, antenna in @antennas {
    if not antenna.fits(site.tower) { fail Refusal.would_strand(antenna.name) }
  }

  @site = site
}

// The rule about brackets again, in a rigger's terms and without the helpers above: two antennas on
// one leg are always at least half of each one's bracket apart.
pub proof fn brackets_have_room(plan: Plan, first: Id, second: Id) {
  claim if first != second
      and plan.antennas.get(first) is some(a)
      and a.mount is some(here)
      and plan.antennas.get(second) is some(b)
      and b.mount is some(there)
      and here.leg == there.leg {
    2 * (here.height.units - there.height.units).abs() >= a.bracket.units + b.bracket.units
  }
}

// What it takes for there to be room, in the same terms. So a bracket is never let off the tower or
// onto another, and it's never refused for any other reason.
pub proof fn room_is_exact(plan: Plan, id: Id, antenna: Antenna) {
  spec tower = plan.site.tower
  spec bracket = antenna.bracket.units
  claim plan.has_room(id, antenna)
    == if antenna.mount is some(here) {
      (here.leg != :d or tower.shape == :square)
        and bracket <= 2 * here.height.units <= 2 * tower.height.units - bracket
        and every other_id, other in plan.antennas {
          if other_id != id and other.mount is some(there) and there.leg == here.leg {
            2 * (here.height.units - there.height.units).abs() >= bracket + other.bracket.units
          }
        }
    } else {
      true
    }
}
