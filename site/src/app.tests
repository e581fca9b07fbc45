import test_tabs { css, open_tab }

with test_tabs

test "a first visit shows the example estate" {
  tab = open_tab("/")
  expect tab.count(css(".load")) == 14
}
