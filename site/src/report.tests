import ./rules/fixtures { dish, on, plan_of, test_site }
import ./rules/site { Site }

test "the spreadsheet has each newcomer's proposal, and then its workable mounts" {
  // One such dish adds 23.203 kN·m at 20 m, so there's no allowance left for the second.
  placed = Antenna { ..dish("North, 1").at(on(:c, 20.0)), lowest: 20.0, highest: 20.5 }
  plan = plan_of([placed, Antenna { ..placed, name: "Spare", mount: none }], site: Site {
    ..test_site,
    allowance: 30.0,
  })

  expect mounts_csv(plan).lines()[1..] == [
    `"North, 1",Operator,0,Proposed: Has a problem,C,20.0,,33,23.3,23.3`,
    `"North, 1",Operator,0,Workable,A,20.0,20.5,29,23.3,23.3`,
    `"North, 1",Operator,0,Workable,B,20.0,20.5,31,23.3,23.3`,
    `"North, 1",Operator,0,Workable,D,20.0,20.5,31,23.3,23.3`,
    `Spare,Operator,0,Not placed,,,,,,`,
  ]
}

test "a tower that's overloaded before any newcomer comes isn't ready" {
  leaving = Antenna { ..dish("Old").at(on(:a, 20.0)), status: :leaving }
  expect reservations(plan_of([leaving], site: Site { ..test_site, allowance: 23.2 }))
    == ["The load is over the allowance.", "There are no newcomers."]
}
