// The eighth tab: what it saves, and which version of the wall its stars belong to.
import test_tabs { css, open_tab }
import ../player {
  four_straps, go_to_my_wall, go_to_night, open_my_wall, open_won_wall, sleep_until_dawn,
  stars_on_tab, start_from, straps, tie, tie_four_straps, title,
}

with test_tabs

test "My wall begins untied, and is won and saved apart from Night 1" {
  tab = open_my_wall()
  expect title(tab) == "My wall" and straps(tab).is_empty() and tab.count(css("[role=tab]")) == 8
  tie_four_straps(tab)
  sleep_until_dawn(tab)
  expect tab.texts(css(".anchor-table td"))[8..] == ["Nut C", "2.50 kN", "1.03 kN", "held"]
  expect stars_on_tab(tab, 8) == 3 and tab.count(css(".panel .primary, .summit")) == 0
  tab.reload()
  expect title(tab) == "My wall" and straps(tab) == four_straps and stars_on_tab(tab, 8) == 3
  go_to_night(tab, 1)
  expect straps(tab) == four_straps[..3] and stars_on_tab(tab, 1) == 0
  tab.reload()
  expect title(tab) == "Nursery Slab"
}

test "starting from a wall copies the player's own rig there, and is one step to undo" {
  tab = open_won_wall()
  start_from(tab, "Nursery Slab")
  expect (title(tab), stars_on_tab(tab, 8)) == ("Nursery Slab", 3)
    and straps(tab) == four_straps[..3]
  start_from(tab, "Goat Hour")
  expect (title(tab), stars_on_tab(tab, 8)) == ("Goat Hour", 0) and straps(tab).is_empty()
  for _ in 0..2 { tab.click("Undo") }
  tab.reload()
  expect (title(tab), stars_on_tab(tab, 8)) == ("My wall", 3) and straps(tab) == four_straps
}

test "undoing a strap that was tied before the night leaves the wall its stars" {
  tab = open_won_wall()
  start_from(tab, "Goat Hour")
  for _ in 0..3 { tab.click("Undo") }
  expect straps(tab) == four_straps[..2] and stars_on_tab(tab, 8) == 3
}

test "another tab's stars leave this tab's Undo alone, and its change of wall is followed" {
  (tab, other) = (open_my_wall(), open_tab("/"))
  tie_four_straps(tab)
  sleep_until_dawn(other)
  tab.click("Undo")
  expect stars_on_tab(tab, 8) == 3
  other.click("Change the rig")
  start_from(other, "Goat Hour")
  expect title(tab) == "Goat Hour" and tab.is_disabled("Undo")
}

test "a night earns nothing on a wall that another tab has changed meanwhile" {
  (tab, other) = (open_my_wall(), open_tab("/"))
  tie_four_straps(tab)
  tab.click("Sleep on it")
  start_from(other, "Goat Hour")
  tab.click("Skip to dawn")
  expect tab.count(css(".verdict .earned")) == 3 and stars_on_tab(tab, 8) == 0
  tab.click("Change the rig")
  expect title(tab) == "Goat Hour"
}

test "a damaged wall is set aside, at no cost to the seven" {
  tab = open_won_wall()
  go_to_night(tab, 1)
  tie(tab, "nut C", "right end")
  sleep_until_dawn(tab)
  text = tab.stored(:local, "my-wall") else panic("nothing was saved")
  damaged = each(text[..100] + "", text.replace("2500", "5050"), text.replace("weak_bolt", "bolt"))
  tab.store(:local, "my-wall", damaged)
  tab.reload()
  expect straps(tab) == four_straps and (stars_on_tab(tab, 1), stars_on_tab(tab, 8)) == (3, 0)
  go_to_my_wall(tab)
  expect title(tab) == "My wall" and straps(tab).is_empty()
  tie(tab, "nut C", "right end")
  expect tab.stored(:local, "my-wall.unread") == damaged
}

test "My wall outlasts damage to the seven's save, and to its own rig" {
  tab = open_won_wall()
  tab.store(:local, "progress", "\{")
  text = tab.stored(:local, "my-wall") else panic("nothing was saved")
  tab.store(:local, "my-wall", text.replace(`"anchors":3`, `"anchors":4`))
  tab.reload()
  go_to_my_wall(tab)
  expect straps(tab).is_empty() and stars_on_tab(tab, 8) == 3
}
