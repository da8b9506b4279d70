import test_tabs { css, open_tab }
import ../helpers { fill, form_errors, open_plan, saved_plan }
import ../rules/plan { Plan }
import ../rules/wind { Wind }

with test_tabs

test "a mount is offered only while the allowance covers its worst wind" {
  // With the newcomer at 32 m, the load from 210° is 799,534 N·m.
  tab = open_tab("/")
  for (allowance, offered) in [("799.6", "B · 32.0 m, C · 32.0 m"), ("799.5", "")] {
    tab.click("Tower and allowance")
    tab.type("Allowance", allowance)
    tab.click("Save")
    expect tab.texts(css(".mounts td:first-child")).join(", ") == offered
  }
}

test "the design wind sets the load" {
  tab = open_tab("/")
  tab.click("Tower and allowance")
  tab.type("Design wind", "30")
  tab.click("Save")
  expect tab.texts(css(".wind .total")) == ["461.6 of 835.0 kN·m"]
}

test "saving the form untouched changes nothing" {
  tab = open_tab("/")
  tab.click("Tower and allowance")
  tab.click("Save")
  expect tab.is_disabled("Undo") and not tab.is_visible("Save")
}

// No two of its figures are the same, and none is the example's or the form's default.
const lagoon = Site {
  name: "Lekki",
  tower: Tower {
    shape: :square,
    height: 45.5,
    base_width: 5.25,
    top_width: 1.75,
    taper_end: 38.0,
    leg_a_bearing: 47,
  },
  wind: Wind { speed: 52, terrain: :shore },
  allowance: 1234.5,
  ladder: :d,
  ground_run: 17.5,
}

test "every field that's typed goes into the plan" {
  tab = open_tab("/")
  tab.click("File")
  tab.click("Start a new site")
  fill(tab, [
    ("Site name", "Lekki"),
    ("Allowance", "1234.5"),
    ("Shape", "Four legs"),
    ("Tower height", "45.5"),
    ("Bearing of leg A", "47"),
    ("Width at the base", "5.25"),
    ("Width at the top", "1.75"),
    ("Straight above", "38"),
    ("Design wind", "52"),
    ("Terrain", "Coast or lagoon"),
    ("Cable ladder", "On leg D"),
    ("Run from the cabinet", "17.5"),
  ])
  tab.click("Save")
  expect saved_plan(tab) == Plan(lagoon)
}

test "renaming a site changes nothing else about it" {
  tab = open_plan(Plan(lagoon))
  tab.click("Tower and allowance")
  tab.type("Site name", "Renamed")
  tab.click("Save")
  expect saved_plan(tab).site == Site { ..lagoon, name: "Renamed" }
}

test "the form doesn't put back an allowance that another tab has lowered" {
  (tab, other) = (open_tab("/"), open_tab("/"))
  tab.click("Tower and allowance")
  other.click("Tower and allowance")
  other.type("Allowance", "700")
  other.click("Save")
  tab.type("Site name", "Renamed")
  tab.click("Save")
  expect form_errors(tab) == ["Another tab has changed this. Cancel, and open it again."]
  expect other.texts(css(".wind .total")) == ["820.5 of 700.0 kN·m"]
}

test "a tower that's impossible, or too short for its antennas, is refused" {
  set_time_limit(120s)
  (label, text, message) = each(
    ("Width at the top", "7.5", "This can't be wider than the base."),
    ("Straight above", "61", "This can't be above the top."),
    ("Cable ladder", "On leg D", "This tower has no such leg."),
    ("Allowance", "0", "Enter from 0.1 to 100,000 kN·m."),
    ("Tower height", "58", "That tower has no place for Zuma sector 1. Move or delete it first."),
  )
  tab = open_tab("/")
  tab.click("Tower and allowance")
  tab.type(label, text)
  tab.click("Save")
  expect form_errors(tab) == [message]
}

test "a new site starts empty, and says what to do" {
  tab = open_tab("/")
  tab.click("File")
  tab.click("Start a new site")
  fill(tab, [
    ("Site name", "Kano North"), ("Allowance", "200"), ("Shape", "Four legs"),
    ("Tower height", "36"), ("Width at the base", "4"), ("Width at the top", "1.5"),
    ("Design wind", "45"),
  ])
  tab.click("Save")
  expect tab.texts(css("h1")) == ["Kano North"]
  expect tab.texts(css(".leg-map .letters span")) == ["A", "B", "C", "D"]
  expect tab.texts(css(".wind .total")) == ["0.0 of 200.0 kN·m"]
  expect tab.is_visible("Add existing equipment")
  tab.click("Undo")
  expect tab.texts(css("h1")) == ["Mokola Hill, Ibadan"]
}
