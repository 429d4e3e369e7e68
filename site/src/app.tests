import test_tabs { css, open_tab }

with test_tabs

test "a first visit shows the sample farm" {
  tab = open_tab("/")
  expect tab.count(css(".clip")) == 6
  expect tab.count(css(".gap")) == 2
}
