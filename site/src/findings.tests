import ./rules/antenna { Arm, Span, Status }
import ./rules/fixtures {
  case_large, case_link, dish, installed_dish, on, plan_of, tapered_site, test_site,
}
import ./rules/site { Site }
import ./rules/tower { Leg }
import ./rules/units { Bearing, to_float }

fn problems(plan: Plan, id: Id) -> List<Text> {
  findings(plan, id).filter(finding => not finding.is_fine).map(finding => finding.text)
}

test "a newcomer works only where every check passes" {
  newcomer = Antenna { ..dish("New", bearing: 90), lowest: 15.0, highest: 20.0 }
  site = Site { ..test_site, allowance: 23.3 }
  mounts: List<Mount?> = [none, on(:b, 20.0), on(:b, 15.0), on(:b, 14.99), on(:d, 20.0)]
  expect mounts.map(mount => outcome(plan_of([Antenna { ..newcomer, mount }], site: site), 1))
    == [:unplaced, :sound, :sound, :faulty, :faulty]

  // At 20.1 m its moment is 23.343 kN·m.
  expect problems(plan_of([newcomer.at(on(:b, 20.1))], site: site), 1) == [
    "It's above its highest height, 20.0 m.",
    "The tower is 0.1 kN·m over its allowance in a wind from 090°.",
  ]
}

test "each of two antennas names the other" {
  looking = Antenna { ..dish("Looking", bearing: 135).at(on(:a, 20.0)), arm: 1.2, status: :leaving }
  plan = plan_of([looking, dish("Target", bearing: 90).at(on(:b, 20.0))])
  expect problems(plan, 1) == ["Its own arm is in its beam.", "Target is in its beam."]
  expect problems(plan, 2) == ["It's in the beam of Looking (awaiting removal)."]
}

test "a strike is a problem, whether it's on the steel or on another antenna" {
  wide = Antenna { ..dish("Wide", bearing: 90).at(on(:a, 20.0)), body: :dish(2.4) }
  expect problems(plan_of([wide]), 1).has("It would strike the tower's steel.")

  large = Antenna { ..dish("Large"), body: :dish(2.0) }
  plan = plan_of([large.at(on(:a, 20.0)), Antenna { ..large.at(on(:a, 21.9)), name: "Above" }])
  expect problems(plan, 1).has("It would strike Above.")
}

test "an antenna that has every kind of obstruction has them listed in order" {
  large = Antenna { ..case_large.at(on(:a, 0.7)), bearing: 135, arm: 0.9 }
  old_one = installed_dish("Old", 1.8, on(:a, 1.7), bearing: 60)
  expect problems(plan_of([large, old_one], site: tapered_site()), 1) == [
    "The ground is in its beam.",
    "The tower's steel is in its beam.",
    "Its own arm is in its beam.",
    "It would strike the tower's steel.",
    "Old is in its beam.",
    "It's in the beam of Old.",
    "It would strike Old.",
    "It's below its lowest height, 30.0 m.",
  ]
}

test "an overload is a problem for a newcomer, but not for what's already there" {
  installed = Antenna { ..dish("Old").at(on(:a, 20.0)), status: :installed }
  site = Site { ..test_site, allowance: 30.0 }
  plan = plan_of([installed, dish("New").at(on(:a, 30.0))], site: site)
  expect [1, 2].map(id => outcome(plan, id)) == [:sound, :faulty]
}

test "its own arm is a problem once it's within the beam's margin, whatever its status" {
  (bearing, expected): (Bearing, List<Text>) =
    each((116, []), (117, ["Its own arm is in its beam."]), (135, ["Its own arm is in its beam."]))
  status = each(Status.newcomer, :installed, :leaving)
  antenna = Antenna { ..case_link.at(on(:a, 30.0)), status, bearing, arm: 0.9 }
  expect problems(plan_of([antenna], site: tapered_site()), 1) == expected
}

// Walks down both edges of the arm a centimetre at a time, with none of the rules' shapes, and says
// how far inside the beam it gets. That's negative if it stays out. The test tower's legs are 90°
// apart.
fn depth_in_own_beam(antenna: Antenna, leg: Leg) -> F64 {
  turn = F64(antenna.bearing - 90 * Int(leg) - 180).to_radians()
  half_width = to_float(antenna.body.width()) / 2.0
  (face, spread) = match antenna.body {
    :dish(_) => (half_width, 0.0)
    :panel(_, _) => (0.15, 32.5.to_radians().tan())
  }

  var deepest = -1.0
  for centimetres in 0..=antenna.arm.units {
    for edge in [-0.05, 0.05] {
      along = F64(centimetres) / 100.0
      ahead = along * turn.cos() + edge * turn.sin() - face
      aside = (along * turn.sin() - edge * turn.cos()).abs()
      deepest = max(deepest, min(ahead, half_width + 0.2 + ahead * spread - aside))
    }
  }

  deepest
}

test "its own arm is a problem just when some of it is in the beam" (
  width: Span,
  is_panel: Bool,
  arm: Arm,
  bearing: Bearing,
  leg: Leg,
) {
  antenna = Antenna {
    ..dish("New", bearing: bearing).at(on(leg, 20.0)),
    body: if is_panel { :panel(width, 2.0) } else { :dish(width) },
    arm,
  }

  depth = depth_in_own_beam(antenna, leg)
  if depth.abs() < 0.01 { return }
  expect problems(plan_of([antenna]), 1).has("Its own arm is in its beam.") == (depth > 0.0)
}
