import codec
import json
import test_tabs { BrowserTab, css, open_tab }
import ../player { go_to_night, lengths, link_to, sleep_until_dawn, straps, tie, use_solution }
import ../rules/guidebook
import ../rules/progress { Progress }
import ../rules/rig { Rig }
import ../rules/walls { Level }

with test_tabs

test "a link opens the same rig in a friend's browser, where it can be undone for good" {
  tab = open_tab("/")
  go_to_night(tab, 7)
  use_solution(tab)

  friend = open_tab(player.share(tab), browser: "friend")
  expect friend.is_visible("Last Resort") and friend.count(css(".strap-row")) == 7
  expect friend.texts(css(".strap-row")) == tab.texts(css(".strap-row"))
  friend.click("Undo")
  friend.reload()
  expect friend.count(css(".strap-row")) == 0
}

fn link_to_solution(level: Level) -> Text { link_to(level, guidebook.solution(level)) }

test "watching a friend's rig and climbing on doesn't cost the player their own" {
  tab = open_tab("/")
  tie(tab, "bolt A", "middle")
  tab.visit(link_to_solution(:slab))
  expect straps(tab).last() == "Nut C to right end"
  sleep_until_dawn(tab)
  tab.click("Climb on to Rusty Twins")
  go_to_night(tab, 1)
  expect straps(tab).last() == "Bolt A to middle"
}

fn saved_rigs(tab: BrowserTab) -> Map<Level, Rig> {
  json.decode<Progress>(tab.stored(:local, "progress") else panic("nothing was saved")).rigs
}

type Look = select | pick_up | sleep | share | change_walls | reload | open_another

test "no amount of looking at a link's rig changes what's saved, in this tab or another" {
  set_time_limit(120s)
  own = open_tab("/")
  tie(own, "bolt A", "middle")
  before = saved_rigs(own)
  tab = open_tab(link_to_solution(each(Level.slab, :pitons)))
  match each(Look.all) {
    :select => tab.click(css(".straps li:first-child .strap-row"))
    :pick_up => {
      tab.press_in("Tie middle", "enter")
      tab.press("escape")
    }
    :sleep => sleep_until_dawn(tab)
    :share => tab.click("Share")
    :change_walls => go_to_night(tab, 3)
    :reload => tab.reload()
    :open_another => tab.visit(link_to_solution(:goat))
  }

  expect saved_rigs(tab) == before
  expect straps(own).last() == "Bolt A to middle" and not own.is_disabled("Undo")
}

test "a link's rig is saved once it's changed, and Undo still leads back to the player's own" {
  tab = open_tab("/")
  tie(tab, "bolt A", "middle")
  tab.visit(link_to_solution(:slab))
  tab.press_in("Tie Snacks", "down")
  (undos, expected) = each((0, "90 cm, 280 cm"), (2, "80 cm, 269 cm"))
  for _ in 0..undos { tab.click("Undo") }
  tab.reload()
  expect lengths(tab)[2..].join(", ") == expected
}

test "a damaged link says so, and changes nothing" {
  tab = open_tab("/?rig=eyJsZXZlbCI6")
  expect tab.is_visible("That link's rig couldn't be read.") and tab.count(css(".strap-row")) == 3
}

fn link_from_piton_a(to: Str) -> Text {
  strap = `{"from":{"anchor":0},"to":TO,"slack":0,"ring":{"x":170,"y":250}}`.replace("TO", to)
  kit = `"kit":{"anchors":4,"straps":4,"rings":1},"bags":[{"x":300,"y":460}]`
  "/?rig=" + codec.base64_url(`{"level":"pitons","rig":{` + kit + `,"straps":[[1,` + strap + "]]}}")
}

test "a link can tie piton A to piton B, but not to that strap's own ring" {
  refused = open_tab(link_from_piton_a(`{"ring":1}`))
  expect refused.is_visible("That link's rig couldn't be read.")
    and refused.is_visible("Nursery Slab")
  opened = open_tab(link_from_piton_a(`{"anchor":1}`), browser: "friend")
  expect straps(opened) == ["Piton A to piton B"]
}
