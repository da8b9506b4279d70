import test_tabs { css, open_blank_tab, open_tab }
import ./helpers {
  enter_height, form_errors, mounts_after_fit_all, open_case, position, problems, saved_plan,
}
import ./rules/fixtures { case_link, installed_dish, new_dish, on }
import ./rules/units { Metres }

with test_tabs

test "a newcomer on another leg keeps its aim, and has a clear beam" {
  tab = open_tab("/")
  tab.click("Leg C")
  expect position(tab) == "C · 42.0 m · 235°"
  expect problems(tab) == []
  expect tab.count(css(".beam.blocked")) == 0 and tab.count(css(".beam")) == 2
  expect tab.texts(css(".inspector dd")) == ["235°", "81.8 kN·m", "55 m"]
}

test "a leg that's taken at this height gives the nearest room" {
  tab = open_tab("/")
  tab.click("Leg B")
  expect position(tab) == "B · 41.7 m · 235°"
}

test "a leg that's full is refused, and the newcomer stays where it is" {
  wall = List.filled_by(9, n => Antenna {
    ..installed_dish("Wall", 0.3, on(:b, Metres.units(250 + 500 * n)), bearing: 120),
    bracket: 5.0,
  })

  tab = open_case([case_link.at(on(:a, 30.0))] + wall)
  tab.click("Leg B")
  expect tab.is_visible("Leg B has no room for this bracket.")
  expect position(tab) == "A · 30.0 m · 060°" and tab.is_disabled("Undo")
}

test "a typed height is refused where equipment awaiting removal has the leg" {
  tab = open_tab("/")
  enter_height(tab, "44.41")
  expect tab.is_visible("The bracket of CDMA sector 1 already has that length of the leg.")
  expect tab.count(css(".toast")) == 1
  expect position(tab) == "A · 42.0 m · 235°" and tab.value("Mount height") == "42.00"
  enter_height(tab, "44.4")
  expect position(tab) == "A · 44.4 m · 235°"
}

test "a height above the tower is refused, and a far one is followed" {
  tab = open_tab("/")
  enter_height(tab, "59.6")
  expect tab.is_visible("The bracket has to be wholly on one of the tower's legs.")
  enter_height(tab, "10")
  expect position(tab) == "A · 10.0 m · 235°"
  expect problems(tab).has("It's below its lowest height, 32.0 m.")
}

test "a height that isn't one gets the forms' words for what to enter, and moves nothing" {
  (typed, advice) = each(
    ("abc", "Enter a plain number such as 1.50, with at most 2 decimal places."),
    ("", "Enter its height."),
    ("200", "Enter a height from 0 to 150 m."),
  )
  tab = open_tab("/")
  enter_height(tab, typed)
  expect form_errors(tab) == [advice] and tab.is_disabled("Undo")
  enter_height(tab, "43")
  expect form_errors(tab) == [] and position(tab) == "A · 43.0 m · 235°"
  expect tab.is_focused("Mount height")
}

test "a mistyped height gives way to the real one when the newcomer is moved" {
  tab = open_tab("/")
  enter_height(tab, "abc")
  (control, height) = each(("Leg B", "41.70"), ("Leg C", "42.00"))
  tab.click(control)
  expect tab.value("Mount height") == height and form_errors(tab) == []
}

test "a height is entered on leaving its field, even by a press on another newcomer" {
  tab = open_tab("/")
  tab.type("Mount height", "43")
  tab.click(css("#side-view .caption .name", text: "Link to Oyo"))
  expect position(tab) == "A · 38.0 m · 005°"
  expect saved_plan(tab).antennas[1].mount == on(:a, 43.0)
}

test "a height may have the decimal mark of the reader's language" {
  tab = open_blank_tab()
  tab.set_language("fr")
  tab.visit("/")
  enter_height(tab, "43,5")
  expect position(tab) == "A · 43.5 m · 235°"
}

test "a newcomer that's too near the ground has a blocked beam, and the steel isn't blamed" {
  tab = open_tab("/")
  tab.click("Select Link to Oyo")
  enter_height(tab, "0.7")
  expect problems(tab) == ["The ground is in its beam.", "It's below its lowest height, 35.0 m."]
  expect tab.count(css(".beam.blocked")) == 2 and tab.count(css(".steel.blocked")) == 0
}

test "the arrow keys move a newcomer, and hop over brackets" {
  tab = open_tab("/")
  tab.focus(css("#side-view"))
  for (key, expected) in [
    ("down", "A · 41.9 m"), ("shift+up", "A · 42.9 m"), ("shift+up", "A · 43.9 m"),
    ("shift+up", "A · 47.6 m"), ("right", "C · 47.6 m"), ("left", "A · 47.6 m"),
  ] {
    tab.press(key)
    expect position(tab) == "{expected} · 235°"
  }
}

test "from halfway between two steps, the arrow keys start at the higher" {
  (key, expected) = each(("up", "30.4"), ("down", "30.2"))
  tab = open_case([case_link.at(on(:a, 30.25))])
  tab.press_in(css("#side-view"), key)
  expect position(tab) == "A · {expected} m · 060°"
}

test "a newcomer can be taken down, and goes back up at its lowest height" {
  tab = open_tab("/")
  tab.click("Take down")
  expect position(tab) == "not on the tower"
  tab.click("Leg C")
  expect position(tab) == "C · 32.0 m · 235°"
}

test "moves can be undone and redone, and the same move twice is one step" {
  tab = open_tab("/")
  expect tab.is_disabled("Undo")
  tab.click("Leg C")
  tab.click("Leg C")
  tab.press("ctrl+z")
  expect position(tab) == "A · 42.0 m · 235°" and tab.is_disabled("Undo")
  tab.click("Redo")
  expect position(tab) == "C · 42.0 m · 235°"
}

test "a move outlasts a reload, and another tab's move can't be undone from here" {
  tab = open_tab("/")
  tab.click("Leg C")
  other = open_tab("/")
  expect position(other) == "C · 42.0 m · 235°"
  enter_height(other, "43")
  expect position(tab) == "C · 43.0 m · 235°" and tab.is_disabled("Undo")
  tab.reload()
  expect position(tab) == "C · 43.0 m · 235°"
}

test "Fit all finds every newcomer a mount, in one step" {
  tab = open_tab("/")
  tab.click("Fit all")
  expect tab.texts(css(".choice .badge")) == ["Works", "Works", "Works"]
  expect position(tab) == "B · 32.0 m · 235°"
  tab.click("Undo")
  expect tab.texts(css(".choice .badge")) == ["Has a problem", "Works", "Not placed"]
}

test "Fit all names the newcomers that the allowance leaves out" {
  tab = open_tab("/")
  tab.click("Tower and allowance")
  tab.type("Allowance", "760")
  tab.click("Save")
  tab.click("Fit all")
  expect tab.is_visible("No mount was left for Link to Oyo or Link to Ife.")
  expect tab.texts(css(".inspector h2")) == ["Link to Oyo"]
  expect tab.texts(css(".choice .badge")) == ["Works", "Not placed", "Not placed"]
}

test "Fit all doesn't take down a link that works to put up a larger one" {
  small = new_dish("Small", 0.6, lowest: 30.0, highest: 30.5).at(on(:a, 30.0))
  tab = open_case([small, new_dish("Large", 1.2, lowest: 30.0, highest: 40.0)], allowance: 60.0)
  expect mounts_after_fit_all(tab) == [on(:a, 30.0), none]
  expect tab.texts(css(".wind .total")) == ["13.7 of 60.0 kN·m"]
  expect tab.is_visible("No mount was left for Large.")
}

test "Fit all may take down a newcomer that's placed but doesn't work" {
  small = new_dish("Small", 0.6, lowest: 30.0, highest: 30.5).at(on(:a, 35.0))
  tab = open_case([small, new_dish("Large", 1.2, lowest: 30.0, highest: 40.0)], allowance: 60.0)
  expect mounts_after_fit_all(tab) == [none, on(:a, 30.0)]
  expect tab.texts(css(".wind .total")) == ["54.6 of 60.0 kN·m"]
}

test "Fit all may move a link that works, to make room for another" {
  small = new_dish("Small", 0.6, lowest: 20.0, highest: 40.0).at(on(:a, 40.0))
  tab = open_case([small, new_dish("Large", 1.2, lowest: 30.0, highest: 40.0)], allowance: 65.0)
  expect mounts_after_fit_all(tab) == [on(:a, 20.0), on(:a, 30.0)]
  expect tab.texts(css(".choice .badge")) == ["Works", "Works"]
  expect tab.texts(css(".wind .total")) == ["63.0 of 65.0 kN·m"]
}

test "Fit all doesn't give up a link that works even to put up two" {
  tab = open_case(
    [
      new_dish("High", 0.6, lowest: 40.0, highest: 40.0).at(on(:a, 40.0)),
      new_dish("One", 0.9, lowest: 10.0, highest: 10.0),
      new_dish("Two", 0.9, lowest: 12.0, highest: 12.0),
    ],
    allowance: 22.0,
  )
  expect mounts_after_fit_all(tab) == [on(:a, 40.0), none, none]
  expect tab.texts(css(".wind .total")) == ["19.4 of 22.0 kN·m"]
  expect tab.is_visible("No mount was left for One or Two.")
}

test "the view goes back with a newcomer whose move is undone" {
  tab = open_tab("/")
  enter_height(tab, "10")
  tab.click("Undo")
  expect position(tab) == "A · 42.0 m · 235°"
}

test "choosing a newcomer that's on the ground brings its heights into view" {
  tab = open_tab("/")
  enter_height(tab, "10")
  tab.click("Select Link to Ife")
  expect tab.texts(css(".top-view header small")) == ["Cut at 38.0 m"]
}
