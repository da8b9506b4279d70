import json
import test_tabs { BrowserTab, css, open_tab }
import ./helpers { fill, form_errors, open_plan, position, saved_plan }
import ./rules/fixtures { dish, on, plan_of }

with test_tabs

fn begin_adding(status: Str) -> BrowserTab {
  tab = open_tab("/")
  tab.click("Add a newcomer")
  fill(tab, [
    ("Name", " Ọ̀yọ́ spur "),
    ("Operator", "Kola"),
    ("Status", status),
    ("Diameter", "0.3"),
    ("Bearing", "20"),
  ])
  tab
}

test "a newcomer starts on the ground, with mounts from its lowest height up" {
  tab = begin_adding("Newcomer")
  fill(tab, [("Lowest height", "20"), ("Highest height", "25")])
  tab.click("Save")
  expect tab.texts(css(".choice strong")).last() == "Ọ̀yọ́ spur"
  expect tab.texts(css(".choice .badge")).last() == "Not placed"
  expect tab.texts(css(".mounts td:first-child")).first() == "A · 20.0 m to 25.0"
}

test "a form that's half filled or out of range says so, and adds nothing" {
  tab = begin_adding("Newcomer")
  fill(tab, [("Name", " "), ("Bearing", "360"), ("Lowest height", "30"), ("Highest height", "20")])
  tab.click("Save")
  expect form_errors(tab) == ["Enter a name of up to 60 letters.", "Enter a bearing from 0 to 359."]
  fill(tab, [("Name", "Spur"), ("Bearing", "0")])
  tab.click("Save")
  expect form_errors(tab) == ["This can't be below the lowest height."]
  tab.click("Cancel")
  expect tab.is_disabled("Undo")
}

test "existing equipment needs a height at which its leg is free" {
  tab = begin_adding("Awaiting removal")
  tab.click("Save")
  expect form_errors(tab) == ["Enter its height."]
  fill(tab, [("Leg", "C"), ("Height", "40.5")])
  tab.click("Save")
  expect form_errors(tab) == ["The bracket of Old Eruwa link already has that length of the leg."]
  tab.type("Height", "30")
  tab.click("Save")
  expect position(tab) == "C · 30.0 m · 020°"
}

test "a set of panels is entered one after another, and a double press adds just one" {
  tab = begin_adding("Installed")
  fill(tab, [("Kind", "Sector panel"), ("Length", "2.6"), ("Height", "25")])
  tab.double_click("Save and add another")
  expect ["Name", "Operator", "Length"].map(label => tab.value(label)) == ["", "Kola", "2.6"]
  fill(tab, [("Name", "Second"), ("Leg", "B"), ("Bearing", "140")])
  tab.click("Save")
  expect position(tab) == "B · 25.0 m · 140°"
  expect tab.count(css("#side-view .piece")) == 18
  expect tab.texts(css(".standing")) == ["Installed: a 2.6 m panel on leg B at 25.0 m."]
}

test "editing a newcomer keeps its mount, and saving it untouched changes nothing" {
  tab = open_tab("/")
  tab.click("Edit this antenna")
  tab.click("Save")
  expect tab.is_disabled("Undo")
  tab.click("Edit this antenna")
  tab.type("Bearing", "30")
  tab.click("Save")
  expect position(tab) == "A · 42.0 m · 030°"
}

// No two of its figures are the same, and none is the form's default.
const old_panel = Antenna {
  name: "Old panel",
  operator: "Kola",
  status: :leaving,
  body: :panel(0.35, 2.6),
  bearing: 281,
  bracket: 2.25,
  arm: 0.55,
  mount: on(:d, 31.45),
}

test "every field that's typed goes into the plan" {
  tab = open_plan(plan_of([]))
  tab.click("Add existing equipment")
  fill(tab, [
    ("Name", "Old panel"), ("Operator", "Kola"), ("Status", "Awaiting removal"),
    ("Kind", "Sector panel"), ("Width", "0.35"), ("Length", "2.6"), ("Bearing", "281"),
    ("Bracket", "2.25"), ("Arm", "0.55"), ("Leg", "D"), ("Height", "31.45"),
  ])
  tab.click("Save")
  expect saved_plan(tab).antennas.values() == [old_panel]
}

test "renaming an antenna changes nothing else about it" {
  antenna = each(
    old_panel,
    Antenna { ..old_panel, status: :installed, body: :dish(1.85) },
    Antenna { ..old_panel, status: :newcomer, lowest: 12.05, highest: 33.5 },
    dish("Old panel", bearing: 359),
  )
  tab = open_plan(plan_of([antenna]))
  tab.click("Equipment")
  tab.click("Edit Old panel")
  tab.type("Name", "Renamed")
  tab.click("Save")
  expect saved_plan(tab).antennas.values() == [Antenna { ..antenna, name: "Renamed" }]
}

test "a space doesn't pass for a newcomer's lowest height" {
  tab = open_tab("/")
  tab.click("Edit this antenna")
  tab.type("Lowest height", " ")
  tab.click("Save")
  expect form_errors(tab) == ["Enter its lowest height."] and tab.stored(:unsent, "plan") is none
}

test "a newcomer that's marked as installed, and then back, still has its range of heights" {
  tab = open_tab("/")
  tab.click("Edit this antenna")
  tab.type("Status", "Installed")
  tab.click("Save")
  tab.click("Edit this antenna")
  tab.type("Status", "Newcomer")
  expect ["Lowest height", "Highest height"].map(label => tab.value(label)) == ["32.0", "50.0"]
}

test "the form leaves blank just the heights that were never typed" {
  set_time_limit(120s)
  (antenna, expected): (Antenna, List<Text>) = each(
    (old_panel, ["", ""]),
    (Antenna { ..old_panel, status: :newcomer }, ["0.0", ""]),
    (Antenna { ..old_panel, lowest: 12.0 }, ["12.0", ""]),
    (Antenna { ..old_panel, highest: 33.5 }, ["0.0", "33.5"]),
  )
  tab = open_plan(plan_of([antenna]))
  tab.click("Equipment")
  tab.click("Edit Old panel")
  tab.type("Status", "Newcomer")
  expect ["Lowest height", "Highest height"].map(label => tab.value(label)) == expected
}

test "a deleted antenna comes back with Undo" {
  tab = open_tab("/")
  tab.click("Edit this antenna")
  tab.click("Delete")
  expect tab.texts(css(".choice strong")) == ["Link to Oyo", "Link to Ife"]
  tab.click("Undo")
  expect tab.texts(css(".choice strong")) == ["Link to Abeokuta", "Link to Oyo", "Link to Ife"]
}

test "an edit isn't saved once another tab has deleted the antenna" {
  (tab, other) = (open_tab("/"), open_tab("/"))
  tab.click("Edit this antenna")
  other.click("Edit this antenna")
  other.click("Delete")
  tab.click("Save")
  expect form_errors(tab) == ["That antenna is no longer in the plan."]
}

test "an edit doesn't put back a bearing that another tab has corrected" {
  (tab, other) = (open_tab("/"), open_tab("/"))
  tab.click("Edit this antenna")
  other.click("Edit this antenna")
  other.type("Bearing", "30")
  other.click("Save")
  tab.type("Name", "Renamed")
  tab.click("Save")
  expect form_errors(tab) == ["Another tab has changed this. Cancel, and open it again."]
  expect position(other) == "A · 42.0 m · 030°"
}

test "an edit is saved, at the new mount, if another tab has only moved the newcomer" {
  (tab, other) = (open_tab("/"), open_tab("/"))
  tab.click("Edit this antenna")
  other.click("Leg C")
  tab.type("Bearing", "30")
  tab.click("Save")
  expect position(other) == "C · 42.0 m · 030°"
}

// Its antenna has the same id as the example's first newcomer.
fn open_another_site(tab: BrowserTab) -> Plan {
  plan = plan_of([old_panel])
  tab.store(:unsent, "plan", json.encode(plan))
  plan
}

test "Delete doesn't take equipment off a site that another tab has opened" {
  tab = open_tab("/")
  tab.click("Edit this antenna")
  other_site = open_another_site(tab)
  tab.click("Delete")
  expect saved_plan(tab) == other_site
  expect tab.is_visible(out_of_date)
}

test "an antenna isn't added to a site that another tab has opened" {
  tab = begin_adding("Installed")
  tab.type("Height", "25")
  other_site = open_another_site(tab)
  tab.click("Save")
  expect saved_plan(tab) == other_site
  expect form_errors(tab) == [out_of_date]
}

test "an antenna is still added if another tab has only changed the allowance" {
  (tab, other) = (begin_adding("Installed"), open_tab("/"))
  tab.type("Height", "25")
  other.click("Tower and allowance")
  other.type("Allowance", "700")
  other.click("Save")
  tab.click("Save")
  expect position(tab) == "A · 25.0 m · 020°" and saved_plan(tab).site.allowance == 700.0
}

test "a newcomer isn't marked as installed at a mount that another tab has moved it from" {
  (tab, other) = (open_tab("/"), open_tab("/"))
  tab.click("Edit this antenna")
  other.click("Leg C")
  tab.type("Status", "Installed")
  tab.click("Save")
  expect position(other) == "C · 42.0 m · 235°"
  expect form_errors(tab) == [out_of_date]
}

test "an error is shown below its own field" {
  tab = open_tab("/")
  tab.click("Add a newcomer")
  tab.click("Save")
  (field, error) = (tab.bounding_box("Name"), tab.bounding_boxes(css(".field-error"))[0])
  expect error.x.is_near(field.x, 1.0) and error.y >= field.y + field.height
}
