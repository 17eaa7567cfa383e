import test_tabs { css, open_tab }

with test_tabs

test "a cart is drawn with the goods that it carries" {
  tab = open_tab("/")
  expect (tab.count(css(".cheese")), tab.count(css(".goose")), tab.count(css(".barrel")))
    == (3, 7, 6)
}
