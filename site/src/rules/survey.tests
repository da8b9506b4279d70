import ./antenna { Antenna, Status }
import ./clearance { obstructions }
import ./fixtures { dish, on, plan_of, square_tower, test_site }
import ./load { is_overloaded }
import ./plan { Plan }
import ./site { Site }
import ./tower { Tower }
import ./units { Bearing }

// The newcomer is the plan's last antenna.
fn survey_of(plan: Plan) -> Survey {
  survey(Judge.of(plan, plan.antennas.size) else panic("the plan is empty"))
}

fn listed(plan: Plan) -> List<Text> {
  survey_of(plan).suggestions
    .map(it => "{it.mount.leg.letter} {it.mount.height} to {it.up_to}, {it.cable} m")
}

const newcomer = Antenna { ..dish("New"), lowest: 15.0, highest: 30.0 }

test "each clear leg is suggested at the lowest height allowed, with the shortest cable first" {
  // It's aimed north, so the tower is in its way on the south leg.
  expect listed(plan_of([newcomer]))
    == ["A 15.00 to 30.00, 24 m", "B 15.00 to 30.00, 26 m", "D 15.00 to 30.00, 26 m"]
}

test "a dish that's larger than its bracket isn't suggested in the ground" {
  // Its rim is 1.2 m below its middle, and its beam needs 0.2 m more.
  large = Antenna { ..dish("Large"), body: :dish(2.4), highest: 5.0 }
  expect listed(plan_of([large]))[0] == "A 1.40 to 5.00, 11 m"
}

test "equipment awaiting removal breaks a stretch in two" {
  leaving = Antenna { ..dish("Old").at(on(:a, 20.0)), status: :leaving, bracket: 3.0 }
  expect listed(plan_of([leaving, newcomer])).filter(line => line.starts_with("A"))
    == ["A 15.00 to 18.00, 24 m", "A 22.00 to 30.00, 31 m"]
}

test "a stretch ends where the worst wind would pass the allowance" {
  // The dish's worst moment is 23.203 kN·m at 20 m, and 23.343 kN·m at 20.1 m.
  plan = plan_of([newcomer], site: Site { ..test_site, allowance: 23.3 })
  expect listed(plan)[0] == "A 15.00 to 20.00, 24 m"
  expect survey_of(plan).stretches.filter(it => it.leg == :a).map(it => (it.first, it.verdict)) == [
    (0, :no_room), (5, :out_of_range), (150, :workable), (201, :overloaded), (301, :out_of_range),
    (396, :no_room),
  ]
}

test "nothing is suggested while equipment awaiting removal uses up the allowance" {
  leaving = Antenna { ..dish("Old").at(on(:a, 20.0)), status: :leaving }
  var plan = plan_of([leaving, newcomer], site: Site { ..test_site, allowance: 30.0 })
  expect listed(plan) == []
  plan.remove(1)
  expect Judge.of(plan, 2)?.verdict(on(:a, 15.0)) == :workable
}

test "a newcomer that's already on the tower isn't counted twice" {
  site = Site { ..test_site, allowance: 23.3 }
  expect listed(plan_of([newcomer.at(on(:b, 30.0))], site: site))
    == listed(plan_of([newcomer], site: site))
}

type Storey = Int where 1 <= it <= 5
type Tenths = Int where 10 <= it <= 200
data Neighbour { leg: Leg, storey: Storey, bearing: Bearing, status: Status }

test "a survey agrees with moving the newcomer to each mount and checking the whole plan" (
  neighbours: [Neighbour; 4],
  bearing: Bearing,
  allowance: Tenths,
) {
  tower = Tower { ..square_tower, height: 6.0, taper_end: 6.0 }
  var plan = Plan(Site { ..test_site, tower, allowance: site.Allowance.units(allowance) })
  for it in neighbours {
    mounted = dish("Other", bearing: it.bearing).at(mount_at(it.leg, it.storey * 10))
    _ = plan.add(Antenna { ..mounted, status: it.status }) catch _ { continue }
  }

  id = plan.add(dish("New", bearing: bearing))
  found = survey_of(plan)
  for leg in Leg.all {
    for level in 0..=60 {
      is_offered = found.suggestions.any(
        it => it.mount.leg == leg and it.mount.height <= mount_at(leg, level).height <= it.up_to
      )
      expect is_offered == works_when_moved(plan, id, mount_at(leg, level))
    }
  }
}

fn works_when_moved(take plan: Plan, id: Int, mount: Mount) -> Bool {
  plan.move(id, mount) catch _ { return false }

  // Nothing may obstruct it, and no other antenna may find it in the way.
  for other_id, other in plan.antennas {
    found = obstructions(plan, other_id, other, other.mount else continue)
    if found.any(it => other_id == id or it.other() == id) { return false }
  }

  not is_overloaded(plan)
}
