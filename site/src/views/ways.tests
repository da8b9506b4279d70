import test_tabs { BrowserTab, css, open_tab }
import ../helpers { csv_rows, open_case, open_plan, position, saved_plan }
import ../rules/antenna { Antenna }
import ../rules/fixtures {
  case_link, installed_dish, leaving_dish, new_dish, on, plan_of, square_tower, test_site,
}
import ../rules/plan { Plan }
import ../rules/tower { Leg, Tower }
import ../rules/site { Allowance, Site }
import ../rules/units { Metres }

with test_tabs

// Each way's words, with the antennas that it names after them.
fn shown(tab: BrowserTab) -> List<Text> {
  tab.texts(css(".way p, .way div > *:not(ul), .way li, .no-ways"))
}

fn arm(length: Str, mount: Str) -> List<Text> {
  ["A {length} m arm, on leg {mount} m. The arm's strength isn't checked."]
}

fn height(metres: Str) -> List<Text> {
  ["A highest height of {metres} m, on leg A at {metres} m. The link's planner must agree."]
}

fn removing(which: Str, names: [Str]) -> List<Text> {
  ["Removing {which}:"] + names.map(name => "{name} (Op)") + ["Ask the tower's owner."]
}

fn allowance_of(figure: Str) -> List<Text> {
  ["An allowance of {figure} kN·m. Ask the tower's owner."]
}

const old_one = leaving_dish("Old", 0.6, on(:a, 30.0))
const installed_one = installed_dish("Old", 0.6, on(:a, 30.0))
const at_thirty = new_dish("Link", 1.2, lowest: 30.0, highest: 30.0)
const up_to_35 = new_dish("Link", 1.2, lowest: 30.0, highest: 35.0)

const round_old = arm("1.0", "B at 30.0") + height("31.1") + removing("this antenna", ["Old"])

test "a stuck newcomer's ways are on the Plan screen and the sheet, and alter nothing else" {
  tab = open_case([old_one, at_thirty])
  expect shown(tab) == round_old
  expect tab.texts(css(".no-mounts, .ways h4, .ways .note")) == [
    "No mount works, of those at each 0.1 m. Every free one in its height range is obstructed.",
    "Ways to make room",
    "Each way is one change. Everything else stays as it is, other newcomers included.",
  ]
  expect tab.texts(css(".wind .total")) == ["13.7 of 500.0 kN·m"] and tab.count(css(".room")) == 0
  tab.click("Fit all")
  expect tab.texts(css(".choice .badge")) == ["Not placed"] and tab.is_disabled("Undo")

  tab.click("Review sheet")
  expect shown(tab) == round_old and tab.count(css(".ways button")) == 0
  expect tab.texts(css(".summary")) == ["Not ready. Link isn't placed, so its load isn't counted."]
  expect csv_rows(tab) == ["Link,Op,0,Not placed,,,,,,,0.5,1.0"]

  tab.click("Edit Old")
  tab.click("Delete")
  expect tab.count(css(".ways")) == 0 and tab.is_visible("Use leg A at 30.0 m")
}

// The selected newcomer's badge and cable, and the tower's worst load.
fn figures(tab: BrowserTab) -> List<Text> {
  tab.texts(css(".choice .badge, .figures div:last-child dd, .wind .total"))
}

test "Use sets the arm or the height and the mount, as one step, and changes nothing else" {
  on_c = at_thirty.at(on(:c, 30.0))
  tab = open_case([old_one, on_c])
  expect shown(tab) == round_old and tab.texts(css(".ways button")) == ["Use", "Use"]

  tab.click("Use a 1.0 m arm")
  expect saved_plan(tab).antennas.values()
    == [old_one, Antenna { ..on_c.at(on(:b, 30.0)), arm: 1.0 }]
  expect figures(tab) == ["Works", "42 m", "68.3 of 500.0 kN·m"] and shown(tab) == []

  tab.click("Undo")
  expect saved_plan(tab).antennas.values() == [old_one, on_c]
  expect shown(tab) == round_old and tab.is_disabled("Undo")

  tab.click("Use a highest height of 31.1 m")
  tab.reload()
  expect saved_plan(tab).antennas.values()
    == [old_one, Antenna { ..on_c.at(on(:a, 31.1)), highest: 31.1 }]
  expect figures(tab) == ["Works", "40 m", "70.7 of 500.0 kN·m"] and shown(tab) == []
}

test "Use acts on the selected newcomer, keeps another working, and brings the mount into view" {
  other = new_dish("Other", 0.6).at(on(:a, 5.0))
  tab = open_case([other, old_one, at_thirty])
  tab.click("Select Link")
  tab.scroll_by(css("#side-view"), 0.0, 2000.0)
  tab.double_click("Use a 1.0 m arm")
  expect tab.texts(css(".choice .badge")) == ["Works", "Works"]
  expect position(tab) == "B · 30.0 m · 000°" and saved_plan(tab).antennas[1] == other
}

test "installed equipment isn't named, and no way is shown that needs two changes" {
  (allowance, expected): (Allowance, List<Text>) = each(
    (500.0, arm("1.0", "B at 30.0") + height("31.1")),
    (69.0, arm("1.0", "B at 30.0")),
    (60.0, ["No other arm, greater height, removal or allowance would make room on its own."]),
  )
  expect shown(open_case([installed_one, at_thirty], allowance: allowance)) == expected
}

test "a way names the agreed mount if that would then head the table, and Use keeps it agreed" {
  newcomer = Antenna { ..at_thirty, highest: 30.5, agreed: on(:b, 30.4) }
  tab = open_case([installed_one, newcomer])
  expect shown(tab) == arm("1.0", "B at 30.4") + height("31.1")
  tab.click("Use a 1.0 m arm")
  expect saved_plan(tab).antennas[2] == Antenna { ..newcomer.at(on(:b, 30.4)), arm: 1.0 }
}

test "the nearest arm that would do is shown, with its own leg" {
  west = Antenna { ..installed_dish("West", 0.6, on(:a, 30.0), bearing: 270), arm: 1.5 }
  over = Antenna { ..installed_dish("Over", 1.2, on(:c, 31.0), bearing: 210), arm: 1.5 }
  newcomer = Antenna { ..at_thirty, body: :dish(0.6), bearing: 330, arm: 2.0 }
  expect shown(open_case([west, over, newcomer])) == arm("1.1", "C at 30.0") + height("31.0")
}

test "an arm that would come out through the dish's own face isn't a way" {
  east = installed_dish("East", 0.6, on(:b, 38.0), bearing: 120)
  west = installed_dish("West", 0.6, on(:c, 38.0), bearing: 240)
  newcomer = Antenna { ..case_link, bearing: 150, lowest: 38.0, highest: 38.0 }
  expect shown(open_case([newcomer, east, west]))
    == ["A highest height of 39.0 m, on leg B at 39.0 m. The link's planner must agree."]
}

test "a panel that no arm helps can go above the old equipment, or have it removed" {
  sector = Antenna {
    ..case_link,
    name: "Sector",
    body: :panel(0.3, 2.0),
    bracket: 2.2,
    highest: 30.0,
  }

  east = installed_dish("East", 0.6, on(:b, 30.0), bearing: 120)
  expect shown(open_case([sector, old_one, east]))
    == height("31.6") + removing("this antenna", ["Old"])
}

test "the lower the allowance, the more would have to be removed" {
  (allowance, expected): (Allowance, List<Text>) = each(
    (96.4, []),
    (90.0, removing("any one of these", ["Middle", "High"]) + allowance_of("96.4")),
    (70.0, removing("both of these", ["Middle", "High"]) + allowance_of("96.4")),
    (56.0, removing("all 3 of these", ["Low", "Middle", "High"]) + allowance_of("96.4")),
    (50.0, allowance_of("96.4")),
  )
  (low, high) = (leaving_dish("Low", 0.6, on(:a, 10.0)), leaving_dish("High", 0.6, on(:a, 40.0)))
  tab = open_case(
    [low, leaving_dish("Middle", 0.9, on(:a, 20.0)), high, up_to_35],
    allowance: allowance,
  )
  expect shown(tab) == expected
}

test "a set of four leaves out one that could stay" {
  four =
    List.filled_by(4, n => leaving_dish("Old {n + 1}", 0.6, on(:a, Metres.units(2000 + 200 * n))))
  tab = open_case([leaving_dish("Tiny", 0.3, on(:a, 5.0))] + four + [up_to_35], allowance: 56.0)
  expect shown(tab)
    == removing("all 4 of these", ["Old 1", "Old 2", "Old 3", "Old 4"]) + allowance_of("94.6")
}

test "three that would do are named, where letting the lightest stay would leave four" {
  lows =
    List.filled_by(3, n => leaving_dish("Low {n + 1}", 0.3, on(:a, Metres.units(900 + 100 * n))))
  highs =
    List.filled_by(4, n => leaving_dish("High {n + 1}", 0.4, on(:a, Metres.units(3000 + 200 * n))))
  wall = Antenna { ..installed_dish("Wall", 0.3, on(:a, 14.0)), bracket: 5.0 }
  huge = Antenna { ..new_dish("Huge", 2.0, lowest: 10.0, highest: 18.0), bracket: 3.0 }
  expect shown(open_case(lows + highs + [wall, huge], allowance: 86.0))
    == arm("1.4", "B at 10.0")
      + removing("all 3 of these", ["Low 1", "Low 2", "Low 3"])
      + allowance_of("113.1")
}

test "one antenna may have to go for its place, and another for its load" {
  east = installed_dish("East", 0.6, on(:b, 30.0), bearing: 120)
  west = installed_dish("West", 0.6, on(:c, 30.0), bearing: 240)
  newcomer = Antenna { ..at_thirty, body: :dish(0.6) }
  tab = open_case(
    [old_one, leaving_dish("High", 0.6, on(:a, 40.0)), east, west, newcomer],
    allowance: 40.0,
  )
  expect shown(tab) == removing("both of these", ["Old", "High"])
}

test "a newcomer that works between two steps has no mount in its table, but isn't stuck" {
  tab = open_case([new_dish("Link", 0.6, lowest: 20.05, highest: 20.05).at(on(:a, 20.05))])
  expect tab.count(css(".no-mounts")) == 1 and tab.count(css(".ways")) == 0
  tab.click("Take down")
  expect shown(tab) == height("20.1")
}

test "the ways follow another tab's change, and its Undo" {
  tab = open_case([old_one, at_thirty])
  other = open_tab("/")
  other.click("Tower and allowance")
  other.type("Allowance", "69")
  other.click("Save")
  expect shown(tab) == arm("1.0", "B at 30.0") + removing("this antenna", ["Old"])
  other.click("Undo")
  expect shown(tab) == round_old and shown(other) == round_old
}

test "Fit all selects the newcomer that it leaves down, so that its ways show" {
  small = new_dish("Small", 0.6, lowest: 30.0, highest: 30.5).at(on(:a, 30.0))
  tab = open_case([small, new_dish("Large", 1.2, lowest: 30.0, highest: 40.0)], allowance: 60.0)
  expect tab.texts(css(".inspector h2")) == ["Small"] and shown(tab) == []
  tab.click("Fit all")
  expect saved_plan(tab).antennas[1] == small and tab.texts(css(".inspector h2")) == ["Large"]
  expect shown(tab) == allowance_of("70.7")
}

test "of several that Fit all leaves down, it selects the first that it names" {
  tab = open_case(
    [new_dish("Small", 0.6, lowest: 30.0), new_dish("Large", 1.2, lowest: 30.0)],
    allowance: 1.0,
  )
  tab.click("Fit all")
  expect tab.is_visible("No mount was left for Large or Small.")
  expect tab.texts(css(".inspector h2")) == ["Large"]
}

// A 60 m tower that's slow to search. Its 39 large dishes are on such short brackets that nearly
// every step has room, and yet is obstructed whatever the arm. Twenty of them await removal.
fn walled_in(newcomer: Antenna) -> Plan {
  tower = Tower { ..square_tower, height: 60.0, taper_end: 60.0 }
  walls = List.filled_by(39, n => Antenna {
    ..leaving_dish("Wall {n}", 5.0, on(Leg.all[n % 4], Metres.units(200 + 148 * n))),
    status: if n % 2 == 0 { :leaving } else { :installed },
    bearing: 90 * (n % 4),
    bracket: 0.1,
  })

  plan_of(walls + [newcomer], site: Site { ..test_site, tower, allowance: 100_000.0 })
}

// `stet profile` times this test's steps.
test "a crowded 60 m tower has its ways, which stay as they are while the newcomer is dragged" {
  tab = open_plan(walled_in(Antenna { ..new_dish("Link", 5.0), bracket: 0.1 }))
  before = shown(tab)
  expect before != []
  tab.point_at(css("#side-view"), 90.0, 640.0)
  tab.pointer_down()
  for step in 0..10 {
    tab.point_at(css("#side-view"), 270.0, 300.0 + F64(step) * 8.0)
  }

  expect shown(tab) == before and tab.texts(css(".choice .badge")) == ["Has a problem"]
  tab.pointer_up()
  expect shown(tab) == before
}

test "the ways fit a phone and A4, with the longest names" {
  longest = Antenna { ..old_one, name: "W".repeat(60), operator: "M".repeat(60) }
  tab = open_case([longest, at_thirty])
  (screen, width, is_printing) =
    each(("Plan", 360, false), ("Review sheet", 360, false), ("Review sheet", 680, true))
  tab.click(screen)
  tab.resize(width, 740)
  tab.set_printing(is_printing)
  expect tab.count(css(".way")) == 3 and tab.is_visible("Ways to make room")
  expect not tab.overflows_horizontally(css("html"))
    and not tab.overflows_horizontally(css(".ways"))
}
