import test_tabs { css, open_tab }

with test_tabs

test "a first visit shows the example tower, round its first newcomer" {
  tab = open_tab("/")
  expect tab.texts(css("h1")) == ["Mokola Hill, Ibadan"]
  expect tab.texts(css(".caption.selected text")) == ["Link to Abeokuta", "A · 42.0 m · 235°"]
  expect tab.count(css("#side-view .piece")) == 16
  expect tab.count(css("#side-view .beam.blocked")) >= 1
}

// README.md gives this as its example.
test "on a first visit, Fit all makes the sheet green" {
  tab = open_tab("/")
  tab.click("Fit all")
  expect tab.is_visible("Every newcomer has a workable mount.")
  tab.click("Review sheet")
  expect tab.count(css(".summary.success")) == 1
  expect tab.texts(css(".wind .total")) == ["821.4 of 835.0 kN·m"]
  expect tab.texts(css(".proposal h3"))
    == ["Link to Abeokuta Works", "Link to Oyo Works", "Link to Ife Works"]
  expect tab.texts(css(".proposed strong")) == [
    "leg B at 32.0 m", "46 m of cable", "leg A at 36.8 m", "47 m of cable", "leg A at 38.1 m",
    "49 m of cable",
  ]
}

test "zooming out names every antenna" {
  tab = open_tab("/")
  expect tab.count(css(".caption")) == 13
  tab.click("Zoom out")
  expect tab.count(css(".caption")) == 16
}

test "the top view is cut at the selected antenna, and shows those near it" {
  tab = open_tab("/")
  expect tab.texts(css(".top-view header small")) == ["Cut at 42.0 m"]
  shown = [1, 13, 14, 17].map(id => tab.count(css("#top-view .piece[data-id='{id}']")))
  expect shown == [1, 0, 1, 1]
  expect tab.count(css("#top-view .steel.blocked")) == 1
}

test "the selected antenna's load, cable and problems are listed" {
  tab = open_tab("/")
  expect tab.texts(css(".choice .badge")) == ["Has a problem", "Works", "Not placed"]
  expect tab.texts(css(".inspector dd")) == ["235°", "81.8 kN·m", "52 m"]
  expect tab.texts(css(".findings .problem"))
    == ["The tower's steel is in its beam.", "Its own arm is in its beam."]
  tab.click("Select Link to Ife")
  expect tab.texts(css(".inspector dd")) == ["085°"]
  expect tab.count(css(".beam")) == 0
}

test "the list gives each newcomer's aim, and the selected one's leg is pressed" {
  tab = open_tab("/")
  expect tab.texts(css(".choice small"))
    == ["1.2 m dish, aimed at 235°", "1.2 m dish, aimed at 005°", "0.9 m dish, aimed at 085°"]
  expect tab.texts(css(".position [aria-pressed='true']")) == ["A"]
}

test "every screen fits a phone" {
  tab = open_tab("/")
  tab.resize(360, 740)
  for screen in ["Plan", "Equipment", "Review sheet"] {
    tab.click(screen)
    expect not tab.overflows_horizontally(css("html"))
      and not tab.overflows_horizontally(css("main"))
  }
}

test "walking round swaps which side a leg is seen on" {
  tab = open_tab("/")
  expect tab.count(css(".caption.left .name", text: "Iwo link")) == 1
  tab.click("Walk round")
  tab.click("Walk round")
  expect tab.count(css(".caption:not(.left) .name", text: "Iwo link")) == 1
}

test "random use doesn't break the page" {
  set_time_limit(120s)
  open_tab("/").run_random_steps(120)
}
