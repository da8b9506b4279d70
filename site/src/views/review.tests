import test_tabs { BrowserTab, css, open_tab }
import ../helpers { csv_rows, download_csv, fill, open_case, open_plan, position, problems }
import ../rules/antenna { Antenna, Mount }
import ../rules/fixtures { case_link, dish, installed_dish, new_dish, on, plan_of, test_site }
import ../rules/site { Allowance }

with test_tabs

test "the sheet says what's unfinished, and gives the figures that the plan has" {
  tab = open_tab("/")
  tab.click("Review sheet")
  expect tab.texts(css(".summary")) == [
    "Not ready. Link to Abeokuta has a problem where it is. Link to Ife isn't placed, so its load isn't counted.",
  ]
  expect tab.texts(css(".proposed")) == [
    "Proposed for leg A at 42.0 m, with 52 m of cable. It adds at most 81.8 kN·m.",
    "Proposed for leg A at 38.0 m, with 48 m of cable. It adds at most 72.4 kN·m.",
  ]
  expect tab.texts(css(".loads dd")) == [
    "789.1", "798.6", "799.2", "790.5", "773.3", "751.5", "730.9", "716.1", "709.5", "715.0",
    "733.7", "761.3", "789.7", "811.4", "820.5", "814.7", "797.4", "773.6", "749.9", "733.5",
    "730.4", "739.3", "755.2", "773.2",
  ]
  expect tab.texts(css(".facts dd")) == [
    "60.0 m, 3 legs, with leg A at 020°",
    "7.0 m at the base, 2.2 m at 48.0 m",
    "40 m/s. Open country",
    "835.0 kN·m",
    "Up leg A, 6.0 m from the cabinet",
  ]
}

test "choosing mounts on the sheet makes it ready, and they're in the download" {
  tab = open_tab("/")
  tab.click("Review sheet")
  tab.click("Use leg C at 32.0 m")
  tab.click(css(".proposal:nth-of-type(3) [aria-label='Use leg B at 40.3 m']"))
  expect tab.count(css(".summary.success")) == 1
  file = download_csv(tab)
  expect file.name == "mokola-hill-ibadan.csv"
  expect file.body.starts_with("\u{feff}Antenna,")
  expect file.text()
    .contains("Link to Abeokuta,Harmattan Wireless,235,Proposed: Works,C,32.0,,46,58.8,825.1")
}

test "each newcomer's part of the sheet has its own aim, badge and findings" {
  tab = open_tab("/")
  tab.click("Review sheet")
  expect tab.texts(css(".proposal .muted")) == [
    "Harmattan Wireless's 1.2 m dish, aimed at 235°",
    "Harmattan Wireless's 1.2 m dish, aimed at 005°",
    "Harmattan Wireless's 0.9 m dish, aimed at 085°",
  ]
  expect tab.texts(css(".proposal h3 .badge")) == ["Has a problem", "Works", "Not placed"]
  expect tab.texts(css(".proposal h3 .badge.danger")) == ["Has a problem"]
  expect tab.texts(css(".proposal h3 .badge.success")) == ["Works"]
  expect tab.texts(css(".proposal:nth-of-type(1) .findings li")) == [
    "The tower's steel is in its beam.",
    "Its own arm is in its beam.",
    "It's within its height range.",
    "The load is within the allowance.",
  ]
  expect tab.texts(css(".proposal .problem"))
    == ["The tower's steel is in its beam.", "Its own arm is in its beam."]

  // Only the findings that are fine get a tick.
  tick = "path[d='M20 6 9 17l-5-5']"
  expect tab.count(css(".findings {tick}")) == 5 and tab.count(css(".problem {tick}")) == 0
}

test "a newcomer's section and its row give its arm and its bracket, placed or not" {
  antenna = Antenna {
    ..new_dish("Link", 0.6, lowest: 30.0, highest: 30.0),
    arm: 0.75,
    bracket: 1.2,
  }

  mount: Mount? = each(on(:a, 30.0), none)
  tab = open_case([Antenna { ..antenna, mount }, new_dish("Other", 0.3)])
  tab.click("Review sheet")
  expect tab.texts(css(".proposal .steelwork")) == [
    "Its arm is 0.75 m, and its bracket is 1.2 m.",
    "Its arm is 0.5 m, and its bracket is 1.0 m.",
  ]
  expect tab.texts(css(".register tr:has([aria-label='Edit Link']) td"))[7..9]
    == ["0.75 m", "1.2 m"]
}

test "a corrected arm is on the sheet together with what the checks now say" {
  tab = open_sheet(Antenna { ..dish("East", bearing: 90).at(on(:a, 20.0)), arm: 0.2 }, 1000.0)
  expect tab.texts(css(".proposal h3 .badge")) == ["Has a problem"]
  tab.click("Edit East")
  tab.type("Arm", "1.25")
  tab.click("Save")
  expect tab.texts(css(".proposal h3 .badge, .steelwork strong")) == ["Works", "1.25 m", "1.0 m"]
}

fn open_sheet(antenna: Antenna, allowance: Allowance) -> BrowserTab {
  tab = open_plan(plan_of([antenna], site: Site { ..test_site, allowance }))
  tab.click("Review sheet")
  tab
}

test "the sheet says that a stretch's figures are for its foot, and how finely it was tried" {
  // At 30 m this dish needs 39 m of cable, and not 24 m.
  tab = open_sheet(Antenna { ..dish("New"), lowest: 15.0, highest: 30.0 }, 1000.0)
  expect tab.texts(css(".mounts tbody tr:has(button)"))[0] == "A · 15.0 m to 30.0 24 m +16.4 2%"
  expect tab.texts(css(".proposal .footnote")) == [
    "Each row gives the cable, the load that's added and the share of the allowance in use, at its lowest height. Heights were tried 0.1 m apart, so check any other by putting the antenna there.",
  ]
}

test "the sheet doesn't say that there's no room when it has only tried the steps" {
  only_here = Antenna { ..dish("New").at(on(:a, 20.05)), lowest: 20.05, highest: 20.05 }
  tab = open_sheet(only_here, 1000.0)
  expect tab.texts(css(".proposal h3 .badge")) == ["Works"]
  expect tab.has_text(css(".no-mounts"), "No mount works, of those at each 0.1 m.")
}

test "just the directions that pass the allowance are marked" {
  // The dish adds 23.20 kN·m from the front, 22.41 from 15° to either side, and 20.25 from 30°.
  tab = open_sheet(dish("East", bearing: 90).at(on(:b, 20.0)), 22.0)
  expect tab.texts(css(".loads .over dt")) == ["075°", "090°", "105°"]
  expect tab.texts(css(".loads .over dd")) == ["22.5", "23.3", "22.5"]
  expect tab.texts(css(".summary.warning"))
    == ["Not ready. The load is over the allowance. East has a problem where it is."]
}

test "the sheet gives every problem that the old equipment has, though they don't count against it" {
  looking = Antenna { ..dish("Looking", bearing: 135).at(on(:a, 20.0)), arm: 1.2, status: :leaving }
  target = Antenna { ..dish("Target", bearing: 90).at(on(:b, 20.0)), status: :installed }
  clear = Antenna { ..dish("Clear").at(on(:a, 25.0)), status: :installed }
  inward = Antenna { ..dish("Inward").at(on(:c, 0.6)), status: :installed }
  tab = open_plan(plan_of([looking, target, clear, inward, dish("New").at(on(:a, 30.0))]))
  tab.click("Review sheet")
  expect tab.count(css(".summary.success")) == 1
  expect tab.texts(css(".old-problems li")) == [
    "Looking: Its own arm is in its beam. Target is in its beam.",
    "Target: It's in the beam of Looking (awaiting removal).",
    "Inward: The ground is in its beam. The tower's steel is in its beam. Its own arm is in its beam.",
  ]

  tab.click("Edit Inward")
  tab.click("Delete")
  tab.click("Edit Target")
  tab.click("Delete")
  expect tab.texts(css(".old-problems li")) == ["Looking: Its own arm is in its beam."]
  tab.click("Edit Looking")
  tab.click("Delete")
  expect tab.count(css(".old-problems")) == 0
}

fn under_summary(tab: BrowserTab) -> List<Text> { tab.texts(css(".summary + .old-count")) }

test "a line under a green summary counts the old antennas that have a problem" {
  small = new_dish("Small", 0.6, lowest: 30.0, highest: 30.5).at(on(:a, 30.0))
  inward = installed_dish("Old", 0.6, on(:a, 20.0), bearing: 180)
  tab = open_case([small, inward])
  tab.click("Review sheet")
  expect tab.count(css(".summary.success")) == 1
  expect under_summary(tab) == ["1 antenna already on the tower has a problem, listed below."]

  tab.click("Equipment")
  tab.click("Add equipment")
  fill(tab, [
    ("Name", "Going"), ("Operator", "Op"), ("Status", "Awaiting removal"), ("Diameter", "0.6"),
    ("Bearing", "180"), ("Arm", "0.5"), ("Height", "10"),
  ])
  tab.click("Save")
  tab.click("Review sheet")
  expect under_summary(tab) == ["2 antennas already on the tower have problems, listed below."]

  for name in ["Old", "Going"] {
    tab.click("Edit {name}")
    tab.type("Bearing", "0")
    tab.click("Save")
  }

  expect under_summary(tab) == [] and tab.count(css(".summary.success")) == 1
}

test "the line is printed under a summary that isn't green, and counts no newcomer, and none twice" {
  // Both the ground and the steel are in its beam.
  inward = Antenna { ..dish("Inward").at(on(:c, 0.6)), status: :installed }
  tab = open_plan(plan_of([inward, dish("New").at(on(:c, 20.0))]))
  tab.click("Review sheet")
  tab.set_printing(true)
  expect tab.texts(css(".summary.warning")) == ["Not ready. New has a problem where it is."]
  expect under_summary(tab) == ["1 antenna already on the tower has a problem, listed below."]
}

const warnings = ".loads .over, .total.danger, .percent.over, .excess, .problem, .summary.warning"

test "a load that equals the allowance passes every check on the sheet" {
  // At 20.14 m the dish adds 23,400 N·m.
  tab = open_sheet(dish("North").at(on(:a, 20.14)), 23.4)
  expect tab.count(css(warnings)) == 0 and tab.count(css(".summary.success")) == 1
  expect tab.texts(css(".total, .percent")) == ["23.4 of 23.4 kN·m", "100%"]
}

test "a load that's one newton metre over fails every check on the sheet" {
  // At 20.07 m the dish adds 23,301 N·m.
  tab = open_sheet(dish("North").at(on(:a, 20.07)), 23.3)
  expect tab.count(css(warnings)) == 6 and tab.count(css(".summary.success")) == 0
  expect tab.texts(css(".total, .percent")) == ["23.4 of 23.3 kN·m", "101%"]
}

test "the printed method warns that no engineer has checked the wind model" {
  tab = open_tab("/")
  tab.click("Review sheet")
  tab.set_printing(true)
  expect tab.is_visible("No engineer has checked this wind model.")
}

test "a mount with the dish's own arm in its beam isn't offered, and the sheet isn't green there" {
  tab = open_case([Antenna { ..case_link, bearing: 135, arm: 0.9 }])
  tab.click("Fit all")
  expect position(tab) == "B · 30.0 m · 135°" and tab.count(css(".beam.blocked")) == 0
  expect ["a", "b", "c"].map(leg => tab.count(css(".lane[data-leg='{leg}'] .workable")))
    == [0, 1, 1]
  expect csv_rows(tab) == [
    "Link,Op,135,Proposed: Works,B,30.0,,42,13.7,13.7,0.9,1.0",
    "Link,Op,135,Workable,B,30.0,40.0,42,13.7,13.7,0.9,1.0",
    "Link,Op,135,Workable,C,30.0,40.0,42,13.7,13.7,0.9,1.0",
  ]

  tab.click("Plan")
  tab.click("Leg A")
  tab.click("Mark as agreed")
  expect problems(tab) == ["Its own arm is in its beam."] and tab.count(css(".beam.blocked")) == 2
  expect tab.texts(css(".agreed .unusable")) == ["It wouldn't work there now: obstructed."]
  tab.click("Review sheet")
  expect tab.texts(css(".summary.warning")) == ["Not ready. Link has a problem where it is."]
}
