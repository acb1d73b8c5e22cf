import codec
import test_tabs { css, open_tab }
import ../player { go_to_night, use_solution }

with test_tabs

test "a link opens the same rig in a friend's browser, where it can be undone for good" {
  tab = open_tab("/")
  go_to_night(tab, 7)
  use_solution(tab)
  tab.click("Share")
  (_, some(query)) = (tab.copied() else "").cut('?') else panic("the link has no query")

  friend = open_tab("/?{query}", browser: "friend")
  expect friend.is_visible("Last Resort") and friend.count(css(".strap-row")) == 7
  expect friend.texts(css(".strap-row")) == tab.texts(css(".strap-row"))
  friend.click("Undo")
  friend.reload()
  expect friend.count(css(".strap-row")) == 0
}

test "a damaged link says so, and changes nothing" {
  tab = open_tab("/?rig=eyJsZXZlbCI6")
  expect tab.is_visible("That link's rig couldn't be read.") and tab.count(css(".strap-row")) == 3
}

fn link_from_piton_a(to: Str) -> Text {
  strap = `{"from":{"anchor":0},"to":TO,"slack":0,"ring":{"x":170,"y":250}}`.replace("TO", to)
  kit = `"kit":{"anchors":4,"straps":4,"rings":1},"bags":[{"x":300,"y":460}]`
  "/?rig=" + codec.base64_url(`{"level":"pitons","rig":{` + kit + `,"straps":[[1,` + strap + "]]}}")
}

test "a link can tie piton A to piton B, but not to that strap's own ring" {
  refused = open_tab(link_from_piton_a(`{"ring":1}`))
  expect refused.is_visible("That link's rig couldn't be read.")
    and refused.is_visible("Nursery Slab")
  opened = open_tab(link_from_piton_a(`{"anchor":1}`), browser: "friend")
  expect opened.texts(css(".ends")) == ["Piton A to piton B"]
}
