import test_tabs { BrowserTab, css, open_tab }
import ../helpers { csv_rows, enter_height, mounts_after_fit_all, open_case, position, saved_plan }
import ../rules/antenna { Antenna, Mount }
import ../rules/fixtures { case_large, case_link, leaving_dish, on }
import ../rules/site { Allowance }

with test_tabs

const on_b = "Agreed: leg B at 33.0 m"

// Link is on B at 33, and has just been marked.
fn open_marked(others: [Antenna] = [], allowance: Allowance = 500.0) -> BrowserTab {
  tab = open_case([case_link.at(on(:b, 33.0))] + others, allowance: allowance)
  tab.click("Mark as agreed")
  tab
}

fn move_to(tab: BrowserTab, leg: Str, height: Str) {
  tab.click("Leg {leg}")
  enter_height(tab, height)
}

fn edit_field(tab: BrowserTab, label: Str, text: Str) {
  tab.click("Edit this antenna")
  tab.type(label, text)
  tab.click("Save")
}

fn agreed(tab: BrowserTab) -> List<Text> { tab.texts(css(".agreed strong, .agreed .unusable")) }

fn rows(tab: BrowserTab) -> List<Text> { tab.texts(css(".mounts tbody tr:has(button)")) }

const usual_rows: List<Text> = [
  "A · 30.0 m to 40.0 39 m +13.7 3%",
  "B · 30.0 m to 40.0 41 m +13.7 3%",
]

test "marking and forgetting are a step of Undo each, and change nothing else" {
  placed = case_link.at(on(:b, 33.0))
  tab = open_case([placed])
  figures = css(".choice .badge, .inspector dd, .wind .total")
  before = tab.texts(figures)
  expect agreed(tab) == [] and not tab.is_visible("Forget")
  steps: List<(Str, List<Text>)> = [
    ("Mark as agreed", [on_b]),
    ("Forget", []),
    ("Undo", [on_b]),
    ("Undo", []),
  ]
  for (command, shown) in steps {
    tab.click(command)
    expect agreed(tab) == shown and tab.texts(figures) == before
    expect Antenna { ..saved_plan(tab).antennas[1], agreed: none } == placed
  }

  expect tab.is_disabled("Undo")
}

test "the sheet gives each newcomer's own agreed mount, with no buttons" {
  tab = open_marked(others: [Antenna { ..case_link, name: "Other" }])
  tab.click("Review sheet")
  expect agreed(tab) == [on_b] and tab.count(css(".agreed button")) == 0
  expect tab.has_text(css(".proposal:has(.agreed) h3"), "Link")
}

test "between two steps it says to choose one, and on a step it replaces the earlier mount" {
  tab = open_marked()
  move_to(tab, "A", "30.25")
  tab.click("Mark as agreed")
  expect tab.is_visible("It's between two 0.1 m steps. Choose a step, and then mark it.")
  expect agreed(tab) == [on_b]

  enter_height(tab, "30")
  tab.click("Mark as agreed")
  expect agreed(tab) == ["Agreed: leg A at 30.0 m"]
  expect rows(tab) == ["A · 30.0 m Agreed 39 m +13.7 3%"] + usual_rows
  tab.click("Undo")
  expect position(tab) == "A · 30.0 m · 060°" and agreed(tab) == [on_b]
}

test "a height that has been typed, and not entered, is the one that's marked" {
  tab = open_marked()
  tab.type("Mount height", "35")
  tab.click("Mark as agreed")
  expect agreed(tab) == ["Agreed: leg B at 35.0 m"]
}

test "it lasts through a move, Take down, a reload, an edit and a file" {
  tab = open_marked()
  move_to(tab, "A", "35")
  tab.click("Take down")
  tab.reload()
  expect agreed(tab) == [on_b] and tab.is_visible("Forget") and not tab.is_visible("Mark as agreed")

  edit_field(tab, "Name", "Renamed")
  tab.click("File")
  tab.click("Save to a file")
  file = tab.downloads()[0]
  phone = open_tab("/", browser: "phone")
  phone.add_file(file.name, "application/json", file.body)
  phone.type(css("input[type=file]"), file.name)
  expect phone.texts(css(".inspector h2")) == ["Renamed"] and agreed(phone) == [on_b]
}

test "it goes when the antenna stops being a newcomer" {
  tab = open_marked()
  edit_field(tab, "Status", each("Installed", "Awaiting removal"))
  expect agreed(tab) == [] and not tab.is_visible("Mark as agreed")
  edit_field(tab, "Status", "Newcomer")
  expect agreed(tab) == [] and tab.is_visible("Mark as agreed")
}

test "an open form keeps what another tab marks or forgets" {
  (command, shown): (Str, List<Text>) =
    each(("Mark as agreed", ["Agreed: leg A at 33.0 m"]), ("Forget", []))
  (tab, other) = (open_marked(), open_tab("/"))
  tab.click("Leg A")
  tab.click("Edit this antenna")
  other.click(command)
  tab.type("Name", "Renamed")
  tab.click("Save")
  expect other.texts(css(".inspector h2")) == ["Renamed"] and agreed(other) == shown
}

test "the agreed mount is an extra first row, which puts the newcomer back" {
  set_time_limit(120s)
  tab = open_marked()
  move_to(tab, "A", "35")
  tab.click(each("Plan", "Review sheet"))
  expect rows(tab) == ["B · 33.0 m Agreed 44 m +15.4 4%"] + usual_rows
  tab.click("Use leg B at 33.0 m, as agreed")
  expect tab.texts(css(".mounts [aria-current='true']")) == ["B · 33.0 m"]
  expect saved_plan(tab).antennas[1].mount == on(:b, 33.0)
}

test "the agreed row stays first when the table is sorted" {
  set_time_limit(120s)
  tab = open_marked()
  for sorted in [usual_rows, usual_rows.reversed()] {
    tab.click(css(".mounts th button", text: "Cable"))
    expect rows(tab) == ["B · 33.0 m Agreed 44 m +15.4 4%"] + sorted
    expect tab.texts(css(".mounts tr[aria-rowindex='2'] button")) == ["B · 33.0 m"]
  }
}

test "the CSV has the agreed mount before the workable ones, until it's forgotten" {
  tab = open_marked()
  lines: List<Text> = [
    "Link,Op,60,Proposed: Works,B,33.0,,44,15.4,15.4,0.5,1.0",
    "Link,Op,60,Agreed,B,33.0,,44,15.4,15.4,0.5,1.0",
    "Link,Op,60,Workable,A,30.0,40.0,39,13.7,13.7,0.5,1.0",
    "Link,Op,60,Workable,B,30.0,40.0,41,13.7,13.7,0.5,1.0",
  ]
  expect csv_rows(tab) == lines
  tab.click("Plan")
  tab.click("Forget")
  expect csv_rows(tab) == [lines[0], lines[2], lines[3]]
}

test "Fit all leaves a newcomer on its agreed mount, until that's forgotten" {
  tab = open_marked()
  expect mounts_after_fit_all(tab) == [on(:b, 33.0)]
  tab.click("Forget")
  expect mounts_after_fit_all(tab) == [on(:a, 30.0)]
}

test "Fit all puts a newcomer back on its agreed mount, from another or from the ground" {
  tab = open_marked()
  move_to(tab, "A", "35")
  expect mounts_after_fit_all(tab) == [on(:b, 33.0)]
  tab.click("Take down")
  tab.reload()
  expect mounts_after_fit_all(tab) == [on(:b, 33.0)]
}

test "Fit all takes a newcomer with an agreed mount before a larger one" {
  tab = open_case([case_link.at(on(:a, 30.0)), case_large])
  tab.click("Mark as agreed")
  tab.click("Take down")
  expect mounts_after_fit_all(tab) == [on(:a, 30.0), on(:b, 30.0)]
  expect tab.texts(css(".wind .total")) == ["68.3 of 500.0 kN·m"]
  tab.click("Undo")
  tab.click("Forget")
  expect mounts_after_fit_all(tab) == [on(:b, 30.0), on(:a, 30.0)]
}

test "Fit all doesn't give an agreed mount to a larger newcomer whose own is obstructed" {
  // On the tower, the two of them overload it.
  (mounts, allowance): ((Mount?, Mount?), Allowance) =
    each(((none, none), 500.0), ((on(:a, 30.0), on(:b, 40.0)), 75.0))
  tab = open_case(
    [
      Antenna { ..case_link, mount: mounts.0, agreed: on(:a, 30.0) },
      Antenna { ..case_large, mount: mounts.1, agreed: on(:c, 33.0) },
    ],
    allowance: allowance,
  )
  expect mounts_after_fit_all(tab) == [on(:a, 30.0), on(:b, 30.0)]
  expect tab.texts(css(".wind .total")) == ["68.3 of {allowance} kN·m"]
}

test "Fit all leaves another newcomer down sooner than move one off its agreed mount" {
  tab = open_marked(others: [case_large], allowance: 69.0)
  expect mounts_after_fit_all(tab) == [on(:b, 33.0), none]
  expect tab.texts(css(".inspector h2")) == ["Large"]
  expect tab.texts(css(".way")) == ["An allowance of 69.9 kN·m. Ask the tower's owner."]
  tab.click("Select Link")
  tab.click("Forget")
  expect mounts_after_fit_all(tab) == [on(:b, 30.0), on(:a, 30.0)]
}

const moved = Antenna { ..case_link.at(on(:a, 30.0)), agreed: on(:b, 33.0) }

test "an agreed mount that wouldn't work isn't offered, and the panel and the sheet say why" {
  set_time_limit(120s)
  (antenna, others, allowance, reason): (Antenna, List<Antenna>, Allowance, Str) = each(
    (moved, [], 15.3, "over the allowance"),
    (moved, [leaving_dish("Old", 0.6, on(:b, 33.5))], 500.0, "no room for the bracket"),
    (Antenna { ..moved, agreed: on(:d, 33.0) }, [], 500.0, "no room for the bracket"),
    (Antenna { ..moved, agreed: on(:c, 33.0) }, [], 500.0, "obstructed"),
    (Antenna { ..moved, highest: 32.9 }, [], 500.0, "outside its height range"),
  )
  tab = open_case([antenna] + others, allowance: allowance)
  for screen in ["Plan", "Review sheet"] {
    tab.click(screen)
    expect agreed(tab)[1..] == ["It wouldn't work there now: {reason}."]
    expect not rows(tab).is_empty() and not rows(tab).any(row => row.contains("Agreed"))
  }

  expect not csv_rows(tab).any(row => row.contains("Agreed"))
}

test "an agreed mount that just uses up the allowance is offered" {
  tab = open_case([moved], allowance: 15.4)
  expect agreed(tab) == [on_b] and rows(tab)[0] == "B · 33.0 m Agreed 44 m +15.4 100%"
}
