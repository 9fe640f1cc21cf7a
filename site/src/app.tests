import test_tabs { css, open_tab }

test "the shop is drawn, and a click blindfolds a shopper" with test_tabs {
  tab = open_tab("/")
  expect (tab.count(css(".mirror")), tab.count(css(".shelf")), tab.count(css(".shopper")))
    == (6, 3, 9)
  tab.click("1, Kit")
  expect tab.count(css(".blindfold")) == 1
}
