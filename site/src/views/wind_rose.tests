import test_tabs { css, open_tab }
import ../helpers { enter_height, number }

with test_tabs

// These loads were worked out from the example's equipment with a separate calculator.
test "the rose totals every antenna from each direction, and splits the worst by status" {
  tab = open_tab("/")
  expect tab.texts(css(".wind .total")) == ["820.5 of 835.0 kN·m"]
  expect tab.texts(css(".percent")) == ["99%"]
  expect tab.texts(css(".shares dd")) == ["from 210°", "537.4", "156.3", "126.9"]
  expect tab.count(css(".wedge")) == 24 and tab.count(css(".excess")) == 0
  east = ".wedge:nth-of-type(7)"
  expect tab.attribute(css(east), "data-tip") == "From 090°: 730.9 kN·m"

  // That wedge's tip is 46 + 90 × 730.9 / 835 to the right of the middle.
  expect tab.attribute(css("{east} .newcomer"), "d")?.contains("L294.8 170.0") == true
}

test "only the directions that pass the allowance are marked" {
  tab = open_tab("/")
  enter_height(tab, "50")
  expect tab.texts(css(".wind .total.danger")) == ["838.0 of 835.0 kN·m"]
  expect tab.count(css(".excess")) == 1

  // The worst wedge now reaches 136, so the allowance's circle is at 46 + 90 × 835 / 838.
  expect number(tab, ".allowance", "r").is_near(135.68, 0.01)
}
