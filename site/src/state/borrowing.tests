// Rigs from the hint and from links, which the player can look at without losing their own.
import test_tabs { BrowserTab, css, open_tab }
import ../player { go_to_night, link_to, sleep_until_dawn, tie, use_solution }
import ../rules/guidebook

with test_tabs

// On the first wall, these two rigs differ in their fourth strap.
const mine = "Bolt A to middle"
const guidebooks = "Nut C to right end"

fn open_with_mine() -> BrowserTab {
  tab = open_tab("/")
  tie(tab, "bolt A", "middle")
  tab
}

fn last_strap(tab: BrowserTab) -> Text { tab.texts(css(".ends")).last() else "" }

test "watching the guidebook's rig and climbing on doesn't cost the player their own" {
  tab = open_with_mine()
  use_solution(tab)
  sleep_until_dawn(tab)
  tab.click("Climb on to Rusty Twins")
  go_to_night(tab, 1)
  expect last_strap(tab) == mine
}

test "comparing a friend's rig by Undo and Redo doesn't cost the player their own" {
  tab = open_with_mine()
  other = open_tab("/")
  tab.visit(link_to(:slab, guidebook.solution(:slab)))
  expect (last_strap(tab), last_strap(other)) == (guidebooks, mine)
  tab.click("Undo")
  expect (last_strap(tab), last_strap(other)) == (mine, mine)
  tab.click("Redo")
  expect (last_strap(tab), last_strap(other)) == (guidebooks, mine)
  tab.reload()
  expect (last_strap(tab), last_strap(other)) == (mine, mine)
}
