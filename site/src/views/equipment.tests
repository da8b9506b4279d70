import test_tabs { BrowserTab, css, open_tab }
import ../helpers { open_plan }
import ../rules/antenna { Antenna }
import ../rules/fixtures { dish, on, plan_of, square_tower, test_site }
import ../rules/site { Site }
import ../rules/tower { Tower }
import ../rules/wind { Wind }

with test_tabs

fn row(tab: BrowserTab, name: Str) -> List<Text> {
  tab.texts(css("tbody tr:has([aria-label='Edit {name}']) td"))
}

test "the register has every antenna, from the top down" {
  tab = open_tab("/")
  tab.click("Equipment")
  expect tab.texts(css("thead th")) == [
    "Name", "Operator", "Status", "Kind", "Leg", "Height", "Aim", "Arm", "Bracket", "Adds at most",
    "Checks",
  ]

  names = tab.texts(css("tbody .link"))
  expect names.size == 17 and names[0] == "Zuma sector 1" and names[15] == "Moniya link"
  expect row(tab, "Old Eruwa link") == [
    "Old Eruwa link", "Delta Fixed", "Awaiting removal", "1.2 m dish", "C", "40.0 m", "310°",
    "1.0 m", "1.2 m", "77.1 kN·m", "Works",
  ]
  expect row(tab, "Link to Ife") == [
    "Link to Ife", "Harmattan Wireless", "Newcomer", "0.9 m dish", "", "", "085°", "0.9 m", "1.0 m",
    "", "Not placed",
  ]
}

test "a row that has a problem says which" {
  tab = open_tab("/")
  tab.click("Equipment")
  expect tab.attribute(css("td [data-tip]:has(.badge)"), "data-tip")
    == "The tower's steel is in its beam."
}

test "marking equipment for removal frees nothing, and deleting it does" {
  tab = open_tab("/")
  for (button, total) in [("Save", "820.5"), ("Delete", "683.7")] {
    tab.click("Equipment")
    tab.click("Edit Lagos trunk")
    tab.type("Status", "Awaiting removal")
    tab.click(button)
    tab.click("Plan")
    expect tab.texts(css(".wind .total")) == ["{total} of 835.0 kN·m"]
  }
}

// Each of its cells is about as wide as that column's can be.
fn widest_row(name: Str) -> Plan {
  antenna = Antenna {
    ..dish(name, bearing: 180).at(on(:a, 140.25)),
    operator: name,
    status: :leaving,
    body: :panel(4.95, 4.95),
    arm: 2.95,
    bracket: 4.85,
  }

  plan_of([antenna], site: Site {
    ..test_site,
    tower: Tower { ..square_tower, height: 150.0 },
    wind: Wind { speed: 90, terrain: :shore },
  })
}

test "nothing in the sheet's table is cut off on a laptop, a phone or A4, however long a name is" {
  name = each("Abeokuta to Ibadan backbone, second diversity dish, upper 2B", "W".repeat(60))
  tab = open_plan(widest_row(name))
  tab.click("Review sheet")

  // Within margins of 10 mm and 15 mm, A4 is 718 and 680 pixels wide.
  for (width, is_printing) in [(1280, false), (360, false), (718, true), (680, true)] {
    tab.resize(width, 900)
    tab.set_printing(is_printing)
    expect row(tab, name)[7..9] == ["2.95 m", "4.85 m"]
    for part in ["html", "main", ".register", ".register :is(th, td)"] {
      expect not tab.overflows_horizontally(css(part))
    }
  }
}
