import test_tabs { css, open_tab }

with test_tabs

test "the lanes show where the newcomer works, and why it doesn't elsewhere" {
  tab = open_tab("/")
  counts = ["a", "b", "c"].map(leg => tab.count(css(".lane[data-leg='{leg}'] .workable")))
  expect counts == [0, 4, 4] and tab.count(css("#side-view .room")) == 8

  // On leg B, the load is too high from 48.7 m to the top of the range at 50 m, of 60 m in all.
  style = tab.attribute(css(".lane[data-leg='b'] .overloaded"), "style") else ""
  expect style.contains("bottom: 81.08%") and style.contains("height: 2.33%")
}

test "pressing the map or turning the wheel scrolls the side view" {
  tab = open_tab("/")
  tab.point_at(css(".lanes"), 10.0, tab.bounding_box(css(".lanes")).height - 1.0)
  tab.pointer_down()
  tab.pointer_up()
  tab.point_at(css(".lanes"), 10.0, 5.0)
  expect tab.texts(css(".ruler")).first() == "0 m"
  tab.scroll_by(css("#side-view"), 0.0, -5000.0)
  expect tab.texts(css(".ruler")).last() == "60 m"
}
