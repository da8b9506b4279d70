import test_tabs { BrowserTab, css, open_tab }

with test_tabs

fn row(tab: BrowserTab, name: Str) -> List<Text> {
  tab.texts(css("tbody tr:has([aria-label='Edit {name}']) td"))
}

test "the register has every antenna, from the top down" {
  tab = open_tab("/")
  tab.click("Equipment")
  names = tab.texts(css("tbody .link"))
  expect names.size == 17 and names[0] == "Zuma sector 1" and names[15] == "Moniya link"
  expect row(tab, "Old Eruwa link") == [
    "Old Eruwa link", "Delta Fixed", "Awaiting removal", "1.2 m dish", "C", "40.0 m", "310°",
    "77.1 kN·m", "Works",
  ]
  expect row(tab, "Link to Ife") == [
    "Link to Ife", "Harmattan Wireless", "Newcomer", "0.9 m dish", "", "", "085°", "", "Not placed",
  ]
}

test "a row that has a problem says which" {
  tab = open_tab("/")
  tab.click("Equipment")
  expect tab.attribute(css("td [data-tip]:has(.badge)"), "data-tip")
    == "The tower's steel is in its beam."
}

test "marking equipment for removal frees nothing, and deleting it does" {
  tab = open_tab("/")
  for (button, total) in [("Save", "820.5"), ("Delete", "683.7")] {
    tab.click("Equipment")
    tab.click("Edit Lagos trunk")
    tab.type("Status", "Awaiting removal")
    tab.click(button)
    tab.click("Plan")
    expect tab.texts(css(".wind .total")) == ["{total} of 835.0 kN·m"]
  }
}
