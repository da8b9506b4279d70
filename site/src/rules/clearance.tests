import ./antenna { Status }
import ./fixtures { dish, on, plan_of, square_tower, test_site }
import ./site { Site }
import ./tower { Height, Leg }
import ./units { Bearing }

// On the test tower, each leg is 1.41 m from the middle and each arm ends 2.41 m from it. A
// dish that's aimed at 135° from leg A looks along a face, and back across its own arm.

fn against(others: [Antenna], antenna: Antenna, mount: Mount) -> List<Obstruction> {
  obstructions(plan_of(others), 0, antenna, mount)
}

// To look at the steel or at another leg, an antenna has to be turned back past its own arm. The
// tests that do so leave that arm out, and it has a test of its own below.
fn but_for_own_arm(found: [Obstruction]) -> List<Obstruction> {
  found.filter(it => it != :own_arm_in_beam)
}

test "a dish that's aimed through the tower has steel in its beam, on that leg only" {
  found = Leg.all.map(leg => against([], dish("South", bearing: 180), on(leg, 20.0)))
  expect but_for_own_arm(found[0]) == [:steel_in_beam] and found[1..] == [[], [], []]
}

test "a beam needs its margin from the steel" {
  // This is aimed along a face, so its middle is (arm − 0.1) × cos 45° from the steel, and has to
  // be 0.7 m from it.
  past = Antenna { ..dish("Past", bearing: 135), arm: 1.1 }
  expect but_for_own_arm(against([], past, on(:a, 20.0))) == []
  expect but_for_own_arm(against([], Antenna { ..past, arm: 1.08 }, on(:a, 20.0)))
    == [:steel_in_beam]
}

test "a beam needs its margin from the ground" {
  // The panel reaches 1 m below its middle.
  panel = Antenna { ..dish("Low"), body: :panel(0.3, 2.0) }
  expect against([], panel, on(:a, 1.2)) == []
  expect against([], panel, on(:a, 1.19)) == [:ground_in_beam]
}

test "a panel's beam spreads into steel that a dish's would miss" {
  narrow = Antenna { ..dish("Narrow", bearing: 135), body: :dish(0.3) }
  panel = Antenna { ..narrow, body: :panel(0.3, 2.0) }
  expect but_for_own_arm(against([], narrow, on(:a, 20.0))) == []
  expect but_for_own_arm(against([], panel, on(:a, 20.0))) == [:steel_in_beam]
}

test "a panel's beam spreads by 32.5° to each side" {
  // The tower's faces run from leg A at 135° and 225°, and this beam starts just clear of them.
  panel = Antenna { ..dish("Panel"), body: :panel(0.3, 2.0), arm: 0.65 }
  tower = Tower { ..square_tower, base_width: 20.0, top_width: 20.0 }
  plan = plan_of([], site: Site { ..test_site, tower })
  bearings: List<Bearing> = [102, 104, 256, 258]
  expect bearings.map(bearing => obstructions(plan, 0, Antenna { ..panel, bearing }, on(:a, 20.0)))
    == [[], [:steel_in_beam], [:steel_in_beam], []]
}

test "a wide dish on a short arm strikes the tower" {
  wide = Antenna { ..dish("Wide", bearing: 90), body: :dish(2.4) }
  expect against([], wide, on(:a, 20.0)).has(:touches_steel)
  expect against([], Antenna { ..wide, arm: 1.5 }, on(:a, 20.0)) == []
}

test "a tapered tower is judged where it's widest, at the bottom of the beam" {
  tower = Tower { ..square_tower, base_width: 20.0, taper_end: 10.0 }
  plan = plan_of([], site: Site { ..test_site, tower })
  expect obstructions(plan, 0, dish("Along", bearing: 90), on(:a, 5.0)).has(:steel_in_beam)
  expect obstructions(plan, 0, dish("Along", bearing: 90), on(:a, 11.0)) == []
}

test "an antenna in the beam is found from both ends, whatever its status" (status: Status) {
  // From the north arm, the east arm's end is at a bearing of 135.
  looking = Antenna { ..dish("Looking", bearing: 135), arm: 1.2 }
  target = Antenna { ..dish("Target", bearing: 90).at(on(:b, 20.0)), status }
  expect but_for_own_arm(against([target], looking, on(:a, 20.0))) == [:beam_blocked_by(1)]
  expect against([Antenna { ..looking.at(on(:a, 20.0)), status }], target, on(:b, 20.0))
    == [:blocks_beam_of(1)]
}

test "a beam passes above or below an antenna once its margin is clear" {
  looking = Antenna { ..dish("Looking", bearing: 135), arm: 1.2 }
  others = [dish("Target", bearing: 90).at(on(:b, 20.0))]
  heights: List<Height> = [18.8, 18.81, 21.19, 21.2]
  expect heights.map(height => but_for_own_arm(against(others, looking, on(:a, height))))
    == [[], [:beam_blocked_by(1)], [:beam_blocked_by(1)], []]
}

test "dishes that are larger than their brackets can touch" {
  large = Antenna { ..dish("Large"), body: :dish(2.0) }
  others = [large.at(on(:a, 20.0))]
  expect against(others, large, on(:a, 21.9)).has(:touches(1))
  expect against(others, large, on(:a, 22.3)) == []
}

test "an arm that crosses a beam blocks it, for the whole length of its bracket" {
  // The beam crosses the east arm from 1.62 m to 3.60 m out, and the dish on it is at 4.41 m.
  looking = Antenna { ..dish("Looking", bearing: 135), arm: 1.2 }
  far_out = Antenna { ..dish("Far out", bearing: 90), arm: 3.0, bracket: 3.0 }
  blocked: List<Height> = [17.81, 20.0, 22.19]
  for height in blocked {
    expect but_for_own_arm(against([far_out.at(on(:b, 20.0))], looking, on(:a, height)))
      == [:beam_blocked_by(1)]
    expect against([looking.at(on(:a, height))], far_out, on(:b, 20.0)) == [:blocks_beam_of(1)]
  }

  clear: List<Height> = [17.8, 22.2]
  for height in clear {
    expect but_for_own_arm(against([far_out.at(on(:b, 20.0))], looking, on(:a, height))) == []
  }
}

test "a dish that hangs into another's arm strikes it, whichever of them is asked" {
  // The large one reaches down to 20 m, and the long arm passes under it up to 20.5 m.
  large = Antenna { ..dish("Large", bearing: 90), body: :dish(2.0), arm: 1.5 }
  far_out = Antenna { ..dish("Far out"), body: :dish(0.3), arm: 3.0 }
  expect against([far_out.at(on(:a, 20.0))], large, on(:a, 21.49)).has(:touches(1))
  expect against([large.at(on(:a, 21.49))], far_out, on(:a, 20.0)).has(:touches(1))
  expect not against([far_out.at(on(:a, 20.0))], large, on(:a, 21.5)).has(:touches(1))
}

test "the steel is in the way above the end of the taper too" {
  tower = Tower { ..square_tower, base_width: 6.0, taper_end: 10.0 }
  plan = plan_of([], site: Site { ..test_site, tower })
  expect but_for_own_arm(obstructions(plan, 0, dish("South", bearing: 180), on(:a, 39.5)))
    == [:steel_in_beam]
}

test "a beam reaches right across the widest tower" {
  // The arms end 17.14 m north and east of the middle, which is 24.2 m apart.
  tower = Tower { ..square_tower, base_width: 20.0, top_width: 20.0 }
  target = Antenna { ..dish("Target", bearing: 90).at(on(:b, 20.0)), arm: 3.0 }
  looking = Antenna { ..dish("Looking", bearing: 135), arm: 3.0 }
  plan = plan_of([target], site: Site { ..test_site, tower })
  expect but_for_own_arm(obstructions(plan, 0, looking, on(:a, 20.0))) == [:beam_blocked_by(1)]
}

test "an antenna that's turned back past its arm has that in its beam, on any tower" {
  along = dish("Along", bearing: 135)
  antenna = each(
    dish("South", bearing: 180),
    Antenna { ..along, arm: 1.08 },
    Antenna { ..along, arm: 1.1 },
    Antenna { ..along, arm: 1.2 },
    Antenna { ..along, arm: 3.0 },
    Antenna { ..along, body: :dish(0.3) },
    Antenna { ..along, body: :panel(0.3, 2.0) },
  )
  tower = each(
    square_tower,
    Tower { ..square_tower, base_width: 6.0, taper_end: 10.0 },
    Tower { ..square_tower, base_width: 20.0, top_width: 20.0 },
  )
  plan = plan_of([], site: Site { ..test_site, tower })
  heights: List<Height> = [17.8, 20.0, 22.2, 39.5]
  for height in heights {
    expect obstructions(plan, 0, antenna, on(:a, height)).count(it => it == :own_arm_in_beam) == 1
  }
}

test "its own arm is listed after the steel that's in its beam, and before any other antenna" {
  across = dish("Across", bearing: 180).at(on(:c, 20.0))
  expect against([across], dish("South", bearing: 180), on(:a, 20.0))
    == [:steel_in_beam, :own_arm_in_beam, :beam_blocked_by(1)]
}

test "an antenna never strikes its own arm, though it's turned back over it" {
  side_on = dish("Side on", bearing: 90)
  shape = footprint(square_tower, side_on, on(:a, 20.0))
  expect shape.body.meets(shape.arm) and against([], side_on, on(:a, 20.0)) == []
}

test "an antenna isn't in its own way" {
  plan = plan_of([dish("Alone").at(on(:a, 20.0))])
  expect obstructions(plan, 1, dish("Alone"), on(:a, 20.1)) == []
}

test "antennas that are skipped as far apart couldn't have met" (
  first: Antenna,
  second: Antenna,
  here: Mount,
  there: Mount,
) {
  if not are_far_apart(first, here, second, there) { return }
  (mine, theirs) = (footprint(square_tower, first, here), footprint(square_tower, second, there))
  for one in [mine.arm, mine.body, mine.beam] {
    for other in [theirs.arm, theirs.body, theirs.beam] {
      expect one.top < other.bottom or other.top < one.bottom
    }
  }
}
