// A site and antennas whose numbers are easy to work with by hand.
import ./antenna { Antenna, Body, Mount, Span, Status }
import ./judge { Judge }
import ./plan { Plan }
import ./site { Allowance, Site }
import ./tower { Height, Leg, Shape, Tower }
import ./units { Bearing, Metres }
import ./wind { Wind }

// Its legs are upright, and stand to the north, east, south and west.
pub const square_tower = Tower {
  shape: :square,
  height: 40.0,
  base_width: 2.0,
  top_width: 2.0,
  taper_end: 40.0,
  leg_a_bearing: 0,
}

pub const test_site = Site {
  name: "Test site",
  tower: square_tower,
  wind: Wind { speed: 40, terrain: :open },
  allowance: 1000.0,
  ladder: :a,
  ground_run: 5.0,
}

// A newcomer that's 1 m across, on a bracket that's 1 m long.
pub fn dish(name: Str, bearing: Bearing = 0) -> Antenna {
  Antenna {
    name,
    operator: "Operator",
    status: :newcomer,
    body: :dish(1.0),
    bearing,
    bracket: 1.0,
    arm: 1.0,
    mount: none,
  }
}

pub fn on(leg: Leg, height: Height) -> Mount { Mount { leg, height } }

// The antennas get the ids 1, 2, 3 and so on.
pub fn plan_of(antennas: [Antenna], site: Site = test_site) -> Plan {
  var plan = Plan(site)
  for antenna in antennas {
    plan.add(antenna) catch _ { panic("the test's antennas don't fit") }
  }

  plan
}

// The owner's worked cases are on this tower.
pub fn tapered_site(allowance: Allowance = 500.0) -> Site {
  tower = Tower {
    shape: :triangular,
    height: 45.0,
    base_width: 5.0,
    top_width: 1.8,
    taper_end: 36.0,
    leg_a_bearing: 0,
  }

  Site { ..test_site, tower, allowance }
}

// The cases' dishes come in the three statuses. Each is aimed north unless it's given a bearing.
pub fn new_dish(
  name: Str,
  diameter: Span,
  bearing: Bearing = 0,
  lowest: Height = 0.0,
  highest: Height = 150.0,
) -> Antenna {
  Antenna {
    ..dish(name, bearing: bearing),
    operator: "Op",
    body: :dish(diameter),
    arm: 0.5,
    lowest,
    highest,
  }
}

pub fn installed_dish(name: Str, diameter: Span, mount: Mount, bearing: Bearing = 0) -> Antenna {
  Antenna { ..new_dish(name, diameter, bearing: bearing), mount, status: :installed }
}

pub fn leaving_dish(name: Str, diameter: Span, mount: Mount, bearing: Bearing = 0) -> Antenna {
  Antenna { ..new_dish(name, diameter, bearing: bearing), mount, status: :leaving }
}

// The two newcomers that the cases call Link and Large.
pub const case_link = new_dish("Link", 0.6, bearing: 60, lowest: 30.0, highest: 40.0)
pub const case_large = new_dish("Large", 1.2, bearing: 60, lowest: 30.0, highest: 40.0)

// The newcomer is the last antenna.
pub fn judge_of(antennas: [Antenna], allowance: Allowance = 500.0) -> Judge {
  plan = plan_of(antennas, site: tapered_site(allowance: allowance))
  Judge.of(plan, antennas.size) else panic("the plan is empty")
}

// These draw a tower that's small enough for its antennas to get in each other's way.
pub type Storey = Int where 1 <= it <= 7
pub type Tenths = Int where 50 <= it <= 500

pub table Model | body: Body {
  small_dish    | :dish(0.6)
  large_dish    | :dish(1.8)
  panel         | :panel(0.3, 2.0)
}

pub data Sketch { model: Model, bearing: Bearing, leg: Leg, storey: Storey }

pub data Crowd {
  shape: Shape,
  allowance: Tenths,
  installed: [Sketch; 2],
  leaving: [Sketch; 2],
  newcomers: [Sketch; 3],
}

// Equipment that has no room is left out, and a newcomer that has none starts on the ground.
pub fn Crowd.plan(self) -> Plan {
  tower = Tower { ..square_tower, shape: @shape, height: 8.0, base_width: 3.0, taper_end: 6.0 }
  var plan = Plan(Site { ..test_site, tower, allowance: Allowance.units(@allowance) })
  for it in @installed {
    _ = plan.add(it.antenna(:installed)) catch _ { continue }
  }

  for it in @leaving {
    _ = plan.add(it.antenna(:leaving)) catch _ { continue }
  }

  for it in @newcomers {
    antenna = Antenna { ..it.antenna(:newcomer), lowest: 2.0, highest: 6.5 }
    id = plan.add(Antenna { ..antenna, mount: none }) catch _ { panic("the ground has room") }
    plan.move(id, antenna.mount) catch _ { continue }
  }

  plan
}

fn Sketch.antenna(self, status: Status) -> Antenna {
  mounted = dish(status.name, bearing: @bearing).at(on(@leg, Metres.units(@storey * 100)))
  Antenna { ..mounted, status, body: @model.body }
}
