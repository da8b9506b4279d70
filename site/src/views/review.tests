import test_tabs { css, open_tab }

with test_tabs

test "the sheet says what's unfinished, and gives the figures that the plan has" {
  tab = open_tab("/")
  tab.click("Review sheet")
  expect tab.texts(css(".summary")) == [
    "Not ready. Link to Abeokuta has a problem where it is. Link to Ife isn't placed, so its load isn't counted.",
  ]
  expect tab.texts(css(".proposed")) == [
    "Proposed for leg A at 42.0 m, with 52 m of cable. It adds at most 81.8 kN·m.",
    "Proposed for leg A at 38.0 m, with 48 m of cable. It adds at most 72.4 kN·m.",
  ]
  expect tab.texts(css(".loads dd")) == [
    "789.1", "798.6", "799.2", "790.5", "773.3", "751.5", "730.9", "716.1", "709.5", "715.0",
    "733.7", "761.3", "789.7", "811.4", "820.5", "814.7", "797.4", "773.6", "749.9", "733.5",
    "730.4", "739.3", "755.2", "773.2",
  ]
  expect tab.texts(css(".facts dd")) == [
    "60.0 m, 3 legs, with leg A at 020°",
    "7.0 m at the base, 2.2 m at 48.0 m",
    "40 m/s. Open country",
    "835.0 kN·m",
    "Up leg A, 6.0 m from the cabinet",
  ]
}

test "choosing mounts on the sheet makes it ready, and they're in the download" {
  tab = open_tab("/")
  tab.click("Review sheet")
  tab.click("Use leg C at 32.0 m")
  tab.click(css(".proposal:nth-of-type(3) [aria-label='Use leg B at 40.3 m']"))
  expect tab.count(css(".summary.success")) == 1
  tab.click("Download CSV")
  file = tab.downloads()[0]
  expect file.name == "mokola-hill-ibadan.csv"
  expect file.text()
    .contains("Link to Abeokuta,Harmattan Wireless,235,Proposed: Works,C,32.0,,46,58.8,825.1")
}
