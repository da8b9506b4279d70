import test_tabs { css, open_tab }
import ./helpers { enter_height, position, problems }

with test_tabs

test "a newcomer on another leg keeps its aim, and has a clear beam" {
  tab = open_tab("/")
  tab.click("Leg C")
  expect position(tab) == "C · 42.0 m · 235°"
  expect problems(tab) == []
  expect tab.count(css(".beam.blocked")) == 0 and tab.count(css(".beam")) == 2
  expect tab.texts(css(".inspector dd")) == ["235°", "81.8 kN·m", "55 m"]
}

test "a leg that's taken at this height gives the nearest room" {
  tab = open_tab("/")
  tab.click("Leg B")
  expect position(tab) == "B · 41.7 m · 235°"
}

test "a typed height is refused where equipment awaiting removal has the leg" {
  tab = open_tab("/")
  enter_height(tab, "44.41")
  expect tab.is_visible("The bracket of CDMA sector 1 already has that length of the leg.")
  expect position(tab) == "A · 42.0 m · 235°" and tab.value("Mount height") == "42.00"
  enter_height(tab, "44.4")
  expect position(tab) == "A · 44.4 m · 235°"
}

test "a height above the tower is refused, and a far one is followed" {
  tab = open_tab("/")
  enter_height(tab, "59.6")
  expect tab.is_visible("The bracket has to be wholly on one of the tower's legs.")
  enter_height(tab, "10")
  expect position(tab) == "A · 10.0 m · 235°"
  expect problems(tab).has("It's below its lowest height, 32.0 m.")
}

test "a newcomer that's too near the ground has a blocked beam, and the steel isn't blamed" {
  tab = open_tab("/")
  tab.click("Select Link to Oyo")
  enter_height(tab, "0.7")
  expect problems(tab) == ["The ground is in its beam.", "It's below its lowest height, 35.0 m."]
  expect tab.count(css(".beam.blocked")) == 2 and tab.count(css(".steel.blocked")) == 0
}

test "the arrow keys move a newcomer, and hop over brackets" {
  tab = open_tab("/")
  tab.focus(css("#side-view"))
  for (key, expected) in [
    ("down", "A · 41.9 m"), ("shift+up", "A · 42.9 m"), ("shift+up", "A · 43.9 m"),
    ("shift+up", "A · 47.6 m"), ("right", "C · 47.6 m"), ("left", "A · 47.6 m"),
  ] {
    tab.press(key)
    expect position(tab) == "{expected} · 235°"
  }
}

test "a newcomer can be taken down, and goes back up at its lowest height" {
  tab = open_tab("/")
  tab.click("Take down")
  expect position(tab) == "not on the tower"
  tab.click("Leg C")
  expect position(tab) == "C · 32.0 m · 235°"
}

test "moves can be undone and redone, and the same move twice is one step" {
  tab = open_tab("/")
  expect tab.is_disabled("Undo")
  tab.click("Leg C")
  tab.click("Leg C")
  tab.press("ctrl+z")
  expect position(tab) == "A · 42.0 m · 235°" and tab.is_disabled("Undo")
  tab.click("Redo")
  expect position(tab) == "C · 42.0 m · 235°"
}

test "a move outlasts a reload, and another tab's move can't be undone from here" {
  tab = open_tab("/")
  tab.click("Leg C")
  other = open_tab("/")
  expect position(other) == "C · 42.0 m · 235°"
  enter_height(other, "43")
  expect position(tab) == "C · 43.0 m · 235°" and tab.is_disabled("Undo")
  tab.reload()
  expect position(tab) == "C · 43.0 m · 235°"
}

test "Fit all finds every newcomer a mount, in one step" {
  tab = open_tab("/")
  tab.click("Fit all")
  expect tab.texts(css(".choice .badge")) == ["Works", "Works", "Works"]
  expect position(tab) == "B · 32.0 m · 235°"
  tab.click("Undo")
  expect tab.texts(css(".choice .badge")) == ["Has a problem", "Works", "Not placed"]
}

test "Fit all names the newcomers that the allowance leaves out" {
  tab = open_tab("/")
  tab.click("Tower and allowance")
  tab.type("Allowance", "760")
  tab.click("Save")
  tab.click("Fit all")
  expect tab.is_visible("No mount was left for Link to Oyo or Link to Ife.")
  expect tab.texts(css(".choice .badge")) == ["Works", "Not placed", "Not placed"]
}

test "the view goes back with a newcomer whose move is undone" {
  tab = open_tab("/")
  enter_height(tab, "10")
  tab.click("Undo")
  expect position(tab) == "A · 42.0 m · 235°"
}

test "choosing a newcomer that's on the ground brings its heights into view" {
  tab = open_tab("/")
  enter_height(tab, "10")
  tab.click("Select Link to Ife")
  expect tab.texts(css(".top-view header small")) == ["Cut at 38.0 m"]
}
