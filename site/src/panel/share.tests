import test_tabs { css, open_tab }
import ../player { go_to_night, use_solution }

with test_tabs

test "a link opens the same rig in a friend's browser, where it can be undone for good" {
  tab = open_tab("/")
  go_to_night(tab, 7)
  use_solution(tab)
  tab.click("Share")
  (_, some(query)) = (tab.copied() else "").cut('?') else panic("the link has no query")

  friend = open_tab("/?{query}", browser: "friend")
  expect friend.is_visible("Last Resort") and friend.count(css(".strap-row")) == 7
  expect friend.texts(css(".strap-row")) == tab.texts(css(".strap-row"))
  friend.click("Undo")
  friend.reload()
  expect friend.count(css(".strap-row")) == 0
}

test "a damaged link says so, and changes nothing" {
  tab = open_tab("/?rig=eyJsZXZlbCI6")
  expect tab.is_visible("That link's rig couldn't be read.") and tab.count(css(".strap-row")) == 3
}
