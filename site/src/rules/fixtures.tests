// A site and antennas whose numbers are easy to work with by hand.
import ./antenna { Antenna, Mount }
import ./plan { Plan }
import ./site { Site }
import ./tower { Height, Leg, Tower }
import ./units { Bearing }
import ./wind { Wind }

// Its legs are upright, and stand to the north, east, south and west.
pub const square_tower = Tower {
  shape: :square,
  height: 40.0,
  base_width: 2.0,
  top_width: 2.0,
  taper_end: 40.0,
  leg_a_bearing: 0,
}

pub const test_site = Site {
  name: "Test site",
  tower: square_tower,
  wind: Wind { speed: 40, terrain: :open },
  allowance: 1000.0,
  ladder: :a,
  ground_run: 5.0,
}

// A newcomer that's 1 m across, on a bracket that's 1 m long.
pub fn dish(name: Str, bearing: Bearing = 0) -> Antenna {
  Antenna {
    name,
    operator: "Operator",
    status: :newcomer,
    body: :dish(1.0),
    bearing,
    bracket: 1.0,
    arm: 1.0,
    mount: none,
  }
}

pub fn on(leg: Leg, height: Height) -> Mount { Mount { leg, height } }

// The antennas get the ids 1, 2, 3 and so on.
pub fn plan_of(antennas: [Antenna], site: Site = test_site) -> Plan {
  var plan = Plan(site)
  for antenna in antennas {
    plan.add(antenna) catch _ { panic("the test's antennas don't fit") }
  }

  plan
}
