import test_tabs { css, open_tab }

test "the first piece opens with a coin on the drum" with test_tabs {
  tab = open_tab("/")
  expect tab.count(css(".coin")) == 1 and tab.count(css(".coin.ducat")) == 1
}
