import test_tabs { BrowserTab, css, open_tab, wait }
import ./helpers { fill, open_plan, position, saved_plan }
import ./rules/antenna { Antenna }
import ./rules/fixtures { dish, new_dish, on, plan_of, tapered_site, test_site }
import ./rules/site { Site }

with test_tabs

fn choose(tab: BrowserTab, command: Str) {
  tab.click("File")
  tab.click(command)
}

fn drop_file(tab: BrowserTab, name: Str, text: Str) {
  tab.add_file(name, "application/json", text.bytes)
  tab.drop_files(css(".screen"), [name])
}

fn example_text() -> Text { json.encode(example.crowded_tower()) }

test "a saved file opens on another device" {
  tab = open_tab("/")
  tab.click("Leg C")
  choose(tab, "Save to a file")
  file = tab.downloads()[0]
  expect file.name == "mokola-hill-ibadan.json"

  phone = open_tab("/", browser: "phone")
  phone.add_file(file.name, "application/json", file.body)
  phone.type(css("input[type=file]"), file.name)
  expect position(phone) == "C · 42.0 m · 235°"
}

test "one's own work is replaced only after asking" {
  tab = open_tab("/")
  tab.click("Leg C")
  for (answer, leg) in [("Cancel", "C"), ("Replace", "A")] {
    choose(tab, "Open the example")
    tab.click(answer)
    expect position(tab) == "{leg} · 42.0 m · 235°"
  }
}

test "a dropped file is opened only if it keeps the rules" {
  tab = open_tab("/")
  for (name, from, to) in [
    ("damaged.json", "\{", "nonsense"),
    ("overlapping.json", `"height":38.00`, `"height":41.50`),
    ("missing-leg.json", `"leg":"b"`, `"leg":"d"`),
    ("same-id-twice.json", "[10,", "[11,"),
    ("id-about-to-be-reused.json", `"next_id":18`, `"next_id":17`),
    ("leaving-with-no-place.json", `,"mount":{"leg":"c","height":40.00}`, ""),
  ] {
    expect example_text().contains(from)
    drop_file(tab, name, example_text().replace(from, to))
    expect tab.is_visible("{name} isn't a valid tower plan, so nothing has changed.")
    expect tab.is_disabled("Undo")
    wait(6s)
  }

  drop_file(tab, "sound.json", example_text().replace("Mokola Hill", "Bodija"))
  expect tab.texts(css("h1")) == ["Bodija, Ibadan"]
}

fn add_dish(tab: BrowserTab, name: Str, height: Str) {
  tab.click("Equipment")
  tab.click("Add equipment")
  fill(tab, [
    ("Name", name),
    ("Operator", "Op"),
    ("Diameter", "0.6"),
    ("Bearing", "0"),
    ("Height", height),
  ])
  tab.click("Save")
}

// Saves the plan to a file, and gives what another device makes of that file.
fn reopened(tab: BrowserTab) -> Plan {
  choose(tab, "Save to a file")
  file = tab.downloads()[0]
  phone = open_tab("/", browser: "phone")
  drop_file(phone, file.name, file.text())
  saved_plan(phone)
}

test "a plan whose ids have run out takes new antennas, and opens again" {
  set_time_limit(120s)
  next_id = each("9223372036854775807", "9223372036854775806")
  placed = new_dish("Link", 0.6, lowest: 30.0, highest: 30.0).at(on(:a, 30.0))
  plan = plan_of([Antenna { ..placed, arm: 0.75, bracket: 1.2 }], site: tapered_site())
  tab = open_tab("/")
  drop_file(tab, "link.json", json.encode(plan).replace(`"next_id":2`, `"next_id":` + next_id))
  expect tab.stored(:unsent, "plan")?.contains(next_id) == true
  add_dish(tab, "Second", "20")
  add_dish(tab, "Third", "10")
  tab.reload()
  tab.click("Equipment")
  expect tab.texts(css("tbody .link")) == ["Link", "Second", "Third"]
  expect reopened(tab) == saved_plan(tab)
}

// Each of these newcomers takes about 500 bytes of a file.
fn long_plan(count: Size) -> Plan {
  name = "ọ".repeat(60)
  plan_of(List.filled(count, Antenna { ..dish(name), operator: name }))
}

test "a long plan that's opened and added to is saved as a file that opens again" {
  set_time_limit(120s)
  text = json.encode(long_plan(398))
  tab = open_tab("/")
  drop_file(tab, "long.json", text)
  add_dish(tab, "One more", "20")
  expect text.size <= 200_000 < json.encode(saved_plan(tab)).size
  expect reopened(tab) == saved_plan(tab)
}

test "a saved file opens again, whatever its size" {
  set_time_limit(120s)
  plan = long_plan(each(0, 40, 1000))
  expect reopened(open_plan(plan)) == plan
}

test "a large file that isn't a plan is refused, however it begins" {
  tab = open_tab("/")
  drop_file(tab, "film.json", each("", start_of_a_plan) + "x".repeat(large_file_size + 1))
  expect tab.is_visible("film.json isn't a valid tower plan, so nothing has changed.")
}

test "the page says so when what it saved can't be read" {
  tab = open_tab("/")
  expect tab.count(css(".alert")) == 0
  tab.store(each(:unsent, :local), "plan", example_text().replace("38.00", "41.50"))
  tab.reload()
  expect tab.has_text(css(".alert"), "couldn't be read")
}

test "planning goes on when the browser can't save, with a warning" {
  tab = open_tab("/")
  tab.set_storage_full(true)
  tab.click("Leg C")
  expect position(tab) == "C · 42.0 m · 235°"
  expect tab.has_text(css(".alert"), "Save the plan to a file")
}

test "a site's accented letters are kept in its file's name, without their marks" {
  (name, expected) = each(("Ọ̀yọ́", "oyo.json"), ("Ìbàdàn 2", "ibadan-2.json"), ("…", "tower.json"))
  expect file_name(plan_of([], site: Site { ..test_site, name }), "json") == expected
}
