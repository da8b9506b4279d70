import test_tabs { BrowserTab, css, open_tab }
import ../helpers { open_small_tower }

with test_tabs

test "the lanes show where the newcomer works, and why it doesn't elsewhere" {
  tab = open_tab("/")
  counts = ["a", "b", "c"].map(leg => tab.count(css(".lane[data-leg='{leg}'] .workable")))
  expect counts == [0, 4, 4] and tab.count(css("#side-view .room")) == 8

  // On leg B, the load is too high from 48.7 m to the top of the range at 50 m, of 60 m in all.
  style = tab.attribute(css(".lane[data-leg='b'] .overloaded"), "style") else ""
  expect style.contains("bottom: 81.08%") and style.contains("height: 2.33%")
}

test "pressing the map or turning the wheel scrolls the side view" {
  tab = open_tab("/")
  tab.point_at(css(".lanes"), 10.0, tab.bounding_box(css(".lanes")).height - 1.0)
  tab.pointer_down()
  tab.pointer_up()
  tab.point_at(css(".lanes"), 10.0, 5.0)
  expect tab.texts(css(".ruler")).first() == "0 m"
  tab.scroll_by(css("#side-view"), 0.0, -5000.0)
  expect tab.texts(css(".ruler")).last() == "60 m"
}

fn is_band(tab: BrowserTab, selector: Str, bottom: Str, height: Str) -> Bool {
  style = tab.attribute(css(selector), "style") else ""
  style.contains("bottom: {bottom}%") and style.contains("height: {height}%")
}

test "each bracket is marked on its own leg, even if it's awaiting removal" {
  // Of 14 m, they take 9.2 to 10.8 m, 2.8 to 5.2 m, and 11 to 12 m.
  tab = open_small_tower()
  expect tab.count(css(".taken")) == 3
  expect is_band(tab, "[data-leg='b'] .taken.newcomer.selected", "65.71", "11.43")
  expect is_band(tab, "[data-leg='c'] .taken.leaving", "20", "17.14")
  expect is_band(tab, "[data-leg='a'] .taken.installed", "78.57", "7.14")
}

test "the map marks the heights that are in the side view" {
  // That's 31 to 53 m, of 60 m.
  expect is_band(open_tab("/"), ".lanes .window", "51.67", "36.67")
}
