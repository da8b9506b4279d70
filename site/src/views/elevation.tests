import test_tabs { css, open_tab }
import ../helpers { enter_height, number, problems }

with test_tabs

// The coordinates here were worked out from the example with a separate calculator.

test "both views draw the beam from the dish's face along its bearing" {
  tab = open_tab("/")
  expect tab.attribute(css("#side-view .beam"), "d") == "M261.8 333.8H1243.3V386.2H261.8Z"
  expect tab.attribute(css("#top-view .beam"), "d")
    == "M199.1 122.1L-1238.5 1128.7L-1270.7 1082.7L166.9 76.1Z"
}

test "a dish that's aimed toward the viewer shows its face, and one that's aimed away its back" {
  tab = open_tab("/")
  expect number(tab, "#side-view [data-id='15'] .radome", "cx").is_near(180.3, 0.1)
  expect tab.count(css("#side-view [data-id='1'] .radome")) == 0
}

test "a workable stretch is lit up on its own leg" {
  tab = open_tab("/")
  expect tab.attribute(css(".room:first-of-type"), "d") == "M209.7 688.9L219.4 495.8L219.4 495.8"
}

test "an antenna that's in the way is marked in both views, with its own beam" {
  tab = open_tab("/")
  tab.click("Leg C")
  enter_height(tab, "41.2")
  expect problems(tab) == [
    "Old Eruwa link (awaiting removal) is in its beam.",
    "It's in the beam of Old Eruwa link (awaiting removal).",
  ]
  expect tab.count(css(".in-the-way")) == 2 and tab.count(css(".in-the-way[data-id='17']")) == 2
  expect tab.count(css("#top-view .beam.blocked")) == 2 and tab.count(css(".steel.blocked")) == 0
}
