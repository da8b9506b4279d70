import test_tabs { css, open_tab }
import ../helpers { mounts_after_fit_all, open_case, open_plan, position, problems }
import ../rules/antenna { Antenna }
import ../rules/fixtures { case_link, dish, judge_of, leaving_dish, on, plan_of, tapered_site }
import ../rules/site { Allowance, Site }
import ../rules/step { mount_at }
import ../rules/survey { survey }
import ../rules/units { Bearing, Metres }

with test_tabs

const rows = css(".mounts tbody tr:has(button)")

// Each stretch ends where the dish or its beam would reach a neighbour, and the last two where the
// wind from 210° would pass the allowance. The figures come from a separate calculator.
test "the table has every workable stretch, with its cable and its load" {
  tab = open_tab("/")
  expect tab.texts(rows) == [
    "B · 32.0 m to 37.8 46 m +58.8 96%",
    "C · 32.0 m to 34.3 46 m +58.8 96%",
    "C · 37.7 m to 38.6 51 m +71.7 98%",
    "B · 40.2 m to 41.4 54 m +77.5 98%",
    "C · 41.4 m to 44.2 55 m +80.3 99%",
    "B · 43.6 m to 44.2 57 m +85.5 99%",
    "B · 47.8 m to 48.6 60 m +95.6 100%",
    "C · 47.8 m to 48.6 60 m +95.6 100%",
  ]
}

test "of two legs with the same load, the one with the cables heads the table, and Fit all takes it" {
  tab = open_plan(plan_of([case_link], site: Site { ..tapered_site(), ladder: :b }))
  expect tab.texts(rows) == ["B · 30.0 m to 40.0 39 m +13.7 3%", "A · 30.0 m to 40.0 41 m +13.7 3%"]
  expect mounts_after_fit_all(tab) == [on(:b, 30.0)]
}

test "choosing a mount moves the newcomer there, and marks its row" {
  tab = open_tab("/")
  tab.click("Use leg C at 37.7 m")
  expect position(tab) == "C · 37.7 m · 235°" and problems(tab) == []
  expect tab.texts(css(".mounts [aria-current='true']")) == ["C · 37.7 m"]
}

test "a newcomer has no mount until another is lowered to free some of the allowance" {
  tab = open_tab("/")
  tab.click("Select Link to Ife")
  expect tab.count(rows) == 0 and tab.has_text(css(".no-mounts"), "over its allowance")
  tab.click("Select Link to Abeokuta")
  tab.click("Use leg C at 32.0 m")
  tab.click("Select Link to Ife")
  tab.click("Use leg B at 40.3 m")
  expect tab.texts(css(".choice .badge")) == ["Works", "Works", "Works"]
}

test "with no mount, the advice tells an obstruction from a lack of room" {
  // At 20 m, this dish is in the way on every leg that the tower itself isn't.
  wall = Antenna { ..dish("Wall").at(on(:a, 21.0)), body: :dish(5.0), status: :installed }
  (newcomer, advice) = each(
    (Antenna { ..dish("New"), lowest: 20.0, highest: 20.0 }, "is obstructed"),
    (Antenna { ..dish("New"), lowest: 45.0 }, "No leg has room"),
  )
  expect open_plan(plan_of([wall, newcomer])).has_text(css(".no-mounts"), advice)
}

const no_step = "Its height range holds no 0.1 m step, so place it and type a height."

test "a range that holds no step is told so, and has mounts once it reaches one" {
  between = Antenna { ..case_link.at(on(:a, 31.02)), lowest: 31.02, highest: 31.08 }
  tab = open_case([between])
  expect tab.texts(css(".choice .badge")) == ["Works"]
  for screen in ["Review sheet", "Plan"] {
    tab.click(screen)
    expect tab.texts(css(".no-mounts")) == ["No mount works, of those at each 0.1 m. {no_step}"]
  }

  tab.click("Edit this antenna")
  tab.type("Highest height", "31.1")
  tab.click("Save")
  expect tab.texts(css(".mounts tbody button")) == ["A · 31.1 m", "B · 31.1 m"]
}

test "that no leg has room is said of the steps alone, though it works between two" {
  between = Antenna { ..case_link.at(on(:a, 44.45)), bracket: 1.1, lowest: 44.42, highest: 44.5 }
  tab = open_case([between])
  expect tab.texts(css(".choice .badge")) == ["Works"]
  expect tab.texts(css(".no-mounts")) == [
    "No mount works, of those at each 0.1 m. No leg has room for its bracket within its height range.",
  ]
}

// These ranges are short, and are near an old bracket at 43 m and the top of the tower at 45 m.
type Lowest = Int where 4150 <= it <= 4550
type Extent = Int where 0 <= it <= 25

test "the reason that's given for having no mount is true of the steps in the range" (
  lowest: Lowest,
  extent: Extent,
  bearing: Bearing,
  is_overloaded: Bool,
) {
  (from, to) = (Metres.units(lowest), Metres.units(lowest + extent))
  newcomer = Antenna { ..case_link, bearing, lowest: from, highest: to }
  allowance: Allowance = if is_overloaded { 1.0 } else { 500.0 }
  judge = judge_of([leaving_dish("Old", 2.4, on(:a, 43.0)), newcomer], allowance: allowance)
  verdicts = List
    .filled_by(3 * 500, n => mount_at(judge.plan.site.tower.legs()[n % 3], n / 3))
    .filter(mount => from <= mount.height <= to)
    .map(mount => judge.verdict(mount))
  if verdicts.has(:workable) { return }

  given = advice(newcomer, survey(judge))
  expect (given == no_step) == verdicts.is_empty()
  expect given.contains("No leg has room")
    == (not verdicts.is_empty() and verdicts.all(it => it == :no_room))
  expect given.contains("over its allowance") == verdicts.has(:overloaded)
}
