import test_tabs { css, open_tab }

with test_tabs

test "a first visit shows the example tower" {
  tab = open_tab("/")
  expect tab.texts(css("h1")) == ["Mokola Hill, Ibadan"]
  expect tab.texts(css(".ruler")).last() == "60 m"
}
