import test_tabs { css, open_tab }

with test_tabs

test "a first visit shows the example tower, round its first newcomer" {
  tab = open_tab("/")
  expect tab.texts(css("h1")) == ["Mokola Hill, Ibadan"]
  expect tab.texts(css(".caption.selected text")) == ["Link to Abeokuta", "A · 42.0 m · 235°"]
  expect tab.count(css("#side-view .piece")) == 15
  expect tab.count(css("#side-view .beam.blocked")) >= 1
}

test "zooming out names every antenna" {
  tab = open_tab("/")
  expect tab.count(css(".caption")) == 12
  tab.click("Zoom out")
  expect tab.count(css(".caption")) == 15
}
