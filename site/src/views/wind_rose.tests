import test_tabs { css, open_tab }
import ../helpers { enter_height, number, open_plan, path }
import ../rules/antenna { Antenna }
import ../rules/fixtures { dish, on, plan_of, test_site }
import ../rules/site { Site }
import ../rules/tower { Leg }

with test_tabs

// These loads were worked out from the example's equipment with a separate calculator.
test "the rose totals every antenna from each direction, and splits the worst by status" {
  tab = open_tab("/")
  expect tab.texts(css(".wind .total")) == ["820.5 of 835.0 kN·m"]
  expect tab.texts(css(".percent")) == ["99%"]
  expect tab.texts(css(".shares dd")) == ["from 210°", "537.4", "156.3", "126.9"]
  expect tab.count(css(".wedge")) == 24 and tab.count(css(".excess")) == 0
  east = ".wedge:nth-of-type(7)"
  expect tab.attribute(css(east), "data-tip") == "From 090°: 730.9 kN·m"

  // That wedge's tip is 46 + 90 × 730.9 / 835 to the right of the middle.
  expect tab.attribute(css("{east} .newcomer"), "d")?.contains("L294.8 170.0") == true
}

test "only the directions that pass the allowance are marked" {
  tab = open_tab("/")
  enter_height(tab, "50")
  expect tab.texts(css(".wind .total.danger")) == ["838.0 of 835.0 kN·m"]
  expect tab.count(css(".excess")) == 1

  // The worst wedge now reaches 136, so the allowance's circle is at 46 + 90 × 835 / 838.
  expect number(tab, ".allowance", "r").is_near(135.68, 0.01)
}

test "a wedge stacks the three statuses, and marks the part that's past the allowance" {
  // Each dish adds 23.203 kN·m from the east. There the wedge runs from x = 216 to 306, and the
  // allowance of 60 kN·m is at 293.6.
  antennas = List.filled_by(3, n => Antenna {
    ..dish("East", bearing: 90).at(on(Leg.all[n], 20.0)),
    status: Status.all[n],
  })

  tab = open_plan(plan_of(antennas, site: Site { ..test_site, allowance: 60.0 }))
  expect tab.attribute(css(".wedge.peak"), "data-tip") == "From 090°: 69.7 kN·m"
  expect ["installed", "leaving", "newcomer", "excess"].map(
    part => path(tab, ".wedge.peak .{part}")
  )
    == [
      "M215.7 164.8L245.5 161.5L246.0 170.0L245.5 178.5L215.7 175.2L216.0 170.0Z",
      "M245.5 161.5L275.3 158.1L276.0 170.0L275.3 181.9L245.5 178.5L246.0 170.0Z",
      "M275.3 158.1L305.1 154.7L306.0 170.0L305.1 185.3L275.3 181.9L276.0 170.0Z",
      "M292.8 156.1L305.1 154.7L306.0 170.0L305.1 185.3L292.8 183.9L293.6 170.0Z",
    ]
}
