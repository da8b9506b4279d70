import json
import test_tabs { css, open_blank_tab, open_tab }
import ./helpers { enter_height, open_case, position, saved_plan }
import ./rules/antenna { Antenna }
import ./rules/fixtures { case_link, dish, installed_dish, on, plan_of, square_tower, test_site }
import ./rules/site { Site }
import ./rules/step { mount_at }
import ./rules/tower { Leg, Tower }

with test_tabs

// The tallest and widest tower that can be entered, with 80 dishes on it and one more to place.
fn largest_plan() -> Plan {
  tower = Tower { ..square_tower, height: 150.0, base_width: 20.0, taper_end: 130.0 }
  installed = List.filled_by(80, n => {
    mounted = dish("Dish {n}", bearing: n % 4 * 90).at(mount_at(Leg.all[n % 4], 300 + n * 15))
    Antenna { ..mounted, status: :installed }
  })

  plan_of(installed + [dish("New", bearing: 45)], site: Site {
    ..test_site,
    tower,
    allowance: 100_000.0,
  })
}

test "the largest tower can be planned" {
  tab = open_tab("/")
  tab.store(:unsent, "plan", json.encode(largest_plan()))
  tab.click("Leg A")
  enter_height(tab, "147")
  expect position(tab) == "A · 147.0 m · 045°"
  expect tab.texts(css(".choice .badge")) == ["Works"]
}

// A test can't kill the browser. Of the areas for text, only :unsent is written to the disk at
// once.
test "a change is saved where it outlasts a crash" {
  tab = open_tab("/")
  tab.click("Leg C")
  kept = json.try_decode<Plan>(tab.stored(:unsent, "plan") else "")
  expect kept.map(it => it.antennas[1].mount) == some(some(mount_at(:c, 420)))
}

test "a plan that an earlier version saved is opened, and its changes are kept from then on" {
  tab = open_blank_tab()
  tab.store(:local, "plan", json.encode(plan_of([dish("Kept").at(mount_at(:a, 200))])))
  tab.visit("/")
  expect position(tab) == "A · 20.0 m · 000°"
  tab.click("Leg B")
  tab.click("Undo")
  expect position(tab) == "A · 20.0 m · 000°"
  tab.click("Leg D")
  tab.reload()
  expect position(tab) == "D · 20.0 m · 000°"
}

test "Undo brings back a deleted antenna after 200 more changes, and Redo takes it away again" {
  set_time_limit(5m)
  old_one = installed_dish("Old", 1.2, on(:c, 30.0), bearing: 240)
  tab = open_case([case_link.at(on(:b, 10.0)), old_one])
  tab.click("Equipment")
  tab.click("Edit Old")
  tab.click("Delete")
  tab.click("Plan")
  tab.focus(css("#side-view"))
  for _ in 0..200 { tab.press("up") }
  while not tab.is_disabled("Undo") { tab.press("ctrl+z") }
  expect saved_plan(tab).antennas.values() == [case_link.at(on(:b, 10.0)), old_one]
  while not tab.is_disabled("Redo") { tab.press("ctrl+shift+z") }
  expect saved_plan(tab).antennas.values() == [case_link.at(on(:b, 30.0))]
}
