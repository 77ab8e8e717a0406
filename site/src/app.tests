import test_tabs { css, open_tab }

with test_tabs

test "the page opens on a blank courtyard with its pages laid out" {
  tab = open_tab("/")
  expect tab.count(css(".blank")) == 24 and tab.count(css(".wall")) == 0
  expect tab.count(css(".outer-wall")) == 15
  expect tab.count(css(".leaf")) == 6
}
