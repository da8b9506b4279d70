// The crowded tower that's shown on a first visit. The site and the operators are made up.
import ./rules/antenna { Antenna, Body, Mount, Name, Span, Status }
import ./rules/plan { Plan }
import ./rules/site { Site }
import ./rules/tower { Height, Leg, Tower }
import ./rules/units { Bearing }
import ./rules/wind { Wind }

const mokola_hill = Site {
  name: "Mokola Hill, Ibadan",
  tower: Tower {
    shape: :triangular,
    height: 60.0,
    base_width: 7.0,
    top_width: 2.2,
    taper_end: 48.0,
    leg_a_bearing: 20,
  },
  wind: Wind { speed: 40, terrain: :open },
  allowance: 835.0,
  ladder: :a,
  ground_run: 6.0,
}

pub fn crowded_tower() -> Plan {
  var plan = Plan(mokola_hill)
  for antenna in newcomers() + panels() + dishes() {
    plan.add(antenna) catch _ { panic("the example's brackets overlap") }
  }

  plan
}

// The first one starts on the wrong leg, which gives a visitor something to put right.
fn newcomers() -> List<Antenna> {
  [
    newcomer("Link to Abeokuta", 1.2, 235, 32.0, 50.0).at(Mount { leg: :a, height: 42.0 }),
    newcomer("Link to Oyo", 1.2, 5, 35.0, 50.0).at(Mount { leg: :a, height: 38.0 }),
    newcomer("Link to Ife", 0.9, 85, 38.0, 54.0),
  ]
}

fn newcomer(
  name: Name,
  diameter: Span,
  bearing: Bearing,
  lowest: Height,
  highest: Height,
) -> Antenna {
  Antenna {
    name,
    operator: "Harmattan Wireless",
    status: :newcomer,
    body: :dish(diameter),
    bearing,
    bracket: 1.0,
    arm: 0.9,
    lowest,
    highest,
    mount: none,
  }
}

fn panels() -> List<Antenna> {
  sectors("Zuma", "Zuma Mobile", :installed, 57.5)
    + sectors("Kola", "Kola Telecom", :installed, 52.0)
    + sectors("CDMA", "Delta Fixed", :leaving, 46.0)
}

// A panel on each leg, facing straight out.
fn sectors(prefix: Str, operator: Name, status: Status, height: Height) -> List<Antenna> {
  mokola_hill.tower.legs().map(leg => Antenna {
    name: "{prefix} sector {Int(leg) + 1}",
    operator,
    status,
    body: :panel(0.3, 2.0),
    bearing: 20 + 120 * Int(leg),
    bracket: 2.2,
    arm: 0.5,
    mount: Mount { leg, height },
  })
}

fn dishes() -> List<Antenna> {
  [
    dish("Lagos trunk", "Zuma Mobile", 1.8, 210, :c, 36.0),
    dish("Dugbe link", "Zuma Mobile", 0.6, 170, :b, 42.5),
    dish("Iwo link", "Kola Telecom", 1.2, 60, :b, 39.0),
    dish("Moniya link", "Kola Telecom", 0.9, 350, :a, 35.5),
    Antenna { ..dish("Old Eruwa link", "Delta Fixed", 1.2, 310, :c, 40.0), status: :leaving },
  ]
}

fn dish(
  name: Name,
  operator: Name,
  diameter: Span,
  bearing: Bearing,
  leg: Leg,
  height: Height,
) -> Antenna {
  Antenna {
    name,
    operator,
    status: :installed,
    body: :dish(diameter),
    bearing,
    bracket: diameter,
    arm: 1.0,
    mount: Mount { leg, height },
  }
}
