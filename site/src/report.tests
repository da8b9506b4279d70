import ./findings { Outcome }
import ./rules/antenna { Arm, Span }
import ./rules/fixtures { Crowd, dish, new_dish, on, plan_of, tapered_site, test_site }
import ./rules/site { Site }
import ./rules/step { mount_at }
import ./rules/units { Metres }
import ./rules/wind { Wind }

test "the spreadsheet has each newcomer's proposal, and then its workable mounts" {
  // One such dish adds 23.203 kN·m at 20 m, so there's no allowance left for the second.
  placed = Antenna { ..dish("North, 1").at(on(:c, 20.0)), lowest: 20.0, highest: 20.5 }
  plan = plan_of([placed, Antenna { ..placed, name: "Spare", mount: none }], site: Site {
    ..test_site,
    allowance: 30.0,
  })

  expect mounts_csv(plan).lines()[1..] == [
    `"North, 1",Operator,0,Proposed: Has a problem,C,20.0,,33,23.3,23.3,1.0,1.0`,
    `"North, 1",Operator,0,Workable,A,20.0,20.5,29,23.3,23.3,1.0,1.0`,
    `"North, 1",Operator,0,Workable,B,20.0,20.5,31,23.3,23.3,1.0,1.0`,
    `"North, 1",Operator,0,Workable,D,20.0,20.5,31,23.3,23.3,1.0,1.0`,
    `Spare,Operator,0,Not placed,,,,,,,1.0,1.0`,
  ]
}

test "a stretch in the spreadsheet stops at a bracket, and where the allowance runs out" {
  // The old dish adds 23.203 kN·m. The new one adds 16.380 at 15 m, 26.040 at 22 m and 30.398 at 25
  // m.
  leaving = Antenna { ..dish("Old").at(on(:a, 20.0)), status: :leaving, bracket: 3.0 }
  newcomer = Antenna { ..dish("New").at(on(:b, 25.0)), lowest: 15.0, highest: 30.0 }
  plan = plan_of([leaving, newcomer], site: Site { ..test_site, allowance: 53.7 })
  expect mounts_csv(plan).lines() == [
    "Antenna,Operator,Bearing,Mount,Leg,Height (m),Workable up to (m),Cable (m),Adds (kN m),Tower's worst load (kN m),Arm (m),Bracket (m)",
    "New,Operator,0,Proposed: Works,B,25.0,,36,30.4,53.7,1.0,1.0",
    "New,Operator,0,Workable,A,15.0,18.0,24,16.4,39.6,1.0,1.0",
    "New,Operator,0,Workable,B,15.0,25.0,26,16.4,39.6,1.0,1.0",
    "New,Operator,0,Workable,D,15.0,25.0,26,16.4,39.6,1.0,1.0",
    "New,Operator,0,Workable,A,22.0,25.0,31,26.1,49.3,1.0,1.0",
  ]
}

test "each row of the spreadsheet ends with the arm and the bracket, placed or not" {
  antenna = Antenna {
    ..new_dish("Link", 0.6, lowest: 30.0, highest: 30.0),
    arm: 0.75,
    bracket: 1.2,
  }

  var plan = plan_of([antenna.at(on(:a, 30.0))], site: tapered_site())
  lines = mounts_csv(plan).lines()
  expect lines[1] == "Link,Op,0,Proposed: Works,A,30.0,,39,13.7,13.7,0.75,1.2"
  expect lines[2..] == ["Link,Op,0,Workable,A,30.0,30.0,39,13.7,13.7,0.75,1.2"]

  plan.move(1, none)
  expect mounts_csv(plan).lines()[1] == "Link,Op,0,Not placed,,,,,,,0.75,1.2"
}

test "a row's arm and bracket are its own antenna's, to the centimetre" (
  crowd: Crowd,
  lengths: [(Arm, Span); 3],
) {
  set_time_limit(120s)
  var plan = crowd.plan()
  for at, id in newcomer_ids(plan) {
    (arm, bracket) = lengths[at]
    changed = Antenna { ..plan.antennas[id], name: "{at}", arm, bracket }
    plan.amend(id, changed) catch _ { plan.amend(id, Antenna { ..changed, mount: none }) }
  }

  rows = csv.rows(mounts_csv(plan), ',')[1..]
  for at, (arm, bracket) in lengths {
    own = rows.filter(cells => cells[0] == "{at}")
    expect not own.is_empty() and own.all(cells => cells[10..].map(length) == [arm, bracket])
  }
}

test "the spreadsheet offers a height just when the newcomer works once it's moved there" (
  crowd: Crowd,
) {
  set_time_limit(120s)
  var plan = crowd.plan()

  // The last newcomer is renamed, so that its rows can be told from the others'.
  id = newcomer_ids(plan).last() else panic("a crowd has newcomers")
  plan.amend(id, Antenna { ..plan.antennas[id], name: "Last" })
  rows =
    csv.rows(mounts_csv(plan), ',').filter(cells => cells[0] == "Last" and cells[3] == "Workable")
  for leg in plan.site.tower.legs() {
    for level in 0..=80 {
      mount = mount_at(leg, level)
      is_offered = rows.any(
        cells => cells[4] == leg.letter and length(cells[5]) <= mount.height <= length(cells[6])
      )
      expect is_offered == (outcome_at(plan, id, mount) == :sound)
    }
  }
}

fn length(cell: Str) -> Metres { Metres.read(cell) else panic("it isn't a length") }

fn outcome_at(take plan: Plan, id: Id, mount: Mount) -> Outcome? {
  plan.move(id, mount) catch _ { return none }
  outcome(plan, id)
}

test "a large load is a plain number, and a name can't be a formula" {
  // A 5 m dish at 30 m, in a wind of 45 m/s, adds 1,199.33 kN·m.
  huge = Antenna { ..dish("=1+1").at(on(:a, 30.0)), body: :dish(5.0) }
  site = Site { ..test_site, wind: Wind { speed: 45, terrain: :open } }
  cells = csv.rows(mounts_csv(plan_of([huge], site: site)), ',')[1]
  expect cells[0] == "'=1+1" and cells[8..] == ["1199.4", "1199.4", "1.0", "1.0"]
}

test "a tower that's overloaded before any newcomer comes isn't ready" {
  leaving = Antenna { ..dish("Old").at(on(:a, 20.0)), status: :leaving }
  expect reservations(plan_of([leaving], site: Site { ..test_site, allowance: 23.2 }))
    == ["The load is over the allowance.", "There are no newcomers."]
}
