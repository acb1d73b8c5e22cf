import test_tabs { css, open_tab }

with test_tabs

test "the page opens on two sleepers and a teapot" {
  tab = open_tab("/")
  expect (tab.count(css(".stage .rider")), tab.count(css(".stage .teapot"))) == (2, 1)
}
