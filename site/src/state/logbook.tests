import random
import test_tabs { BrowserTab, css, open_tab }
import ../player { adopt_solution, go_to_night, lengths, sleep_until_dawn, straps, tie }

with test_tabs

test "each wall keeps its own rig through a reload, and Undo doesn't cross between them" {
  tab = open_tab("/")
  tie(tab, "nut C", "right end")
  tab.press_in("Tie bolt A", "enter")
  go_to_night(tab, 2)
  expect straps(tab).is_empty() and tab.is_disabled("Undo")
  tie(tab, "nut D", "Water")
  tab.reload()
  expect tab.is_visible("Rusty Twins") and straps(tab) == ["Nut D to Water"]
  go_to_night(tab, 1)
  expect straps(tab).size == 4
}

test "stars come at dawn, and a worse night doesn't take them away" {
  tab = open_tab("/")
  tie(tab, "nut C", "right end")
  tab.click("Sleep on it")
  expect tab.count(css(".nights .earned")) == 0
  tab.click("Skip to dawn")
  tab.click("Change the rig")
  tab.click("Undo")
  sleep_until_dawn(tab)
  tab.reload()
  expect tab.count(css("[role=tab]:first-child .earned")) == 3
}

test "the whole week can be climbed" {
  set_time_limit(120s)
  tab = open_tab("/")
  for night in 1..=7 {
    adopt_solution(tab)
    sleep_until_dawn(tab)
    if night < 7 { tab.click(css(".panel .primary")) }
  }

  expect tab.is_visible("You've reached the summit, with 21 of 21 stars!")
}

test "two tabs on different walls don't erase each other's work" {
  (first, second) = (open_tab("/"), open_tab("/"))
  go_to_night(second, 2)
  tie(first, "nut C", "right end")
  tie(second, "nut D", "Water")
  go_to_night(first, 2)
  go_to_night(second, 1)
  expect (straps(first).size, straps(second).size) == (1, 4)
}

test "a tab that was left open on the same wall doesn't erase the other's work" {
  (first, second) = (open_tab("/"), open_tab("/"))
  tie(first, "nut C", "right end")
  second.press_in("Tie Snacks", "down")
  first.reload()
  expect lengths(first) == ["231 cm", "228 cm", "90 cm", "280 cm"]
}

test "a night plays on while another tab changes its rig, which is there when it's over" {
  (first, second) = (open_tab("/"), open_tab("/"))
  sleep_until_dawn(first)
  second.click("Untie everything")
  expect first.count(css(".strap-table .named")) == 3
  first.click("Change the rig")
  expect straps(first).is_empty()
}

test "another tab's stars, and its work on other walls, leave this tab's Undo alone" {
  (first, second) = (open_tab("/"), open_tab("/"))
  tie(first, "nut C", "right end")
  sleep_until_dawn(second)
  go_to_night(second, 2)
  tie(second, "nut D", "Water")
  first.click("Undo")
  expect straps(first).size == 3 and first.count(css(".nights .earned")) == 3
}

test "a rig that can't be saved isn't mistaken for a stale one" {
  tab = open_tab("/")
  tab.set_storage_full(true)
  tie(tab, "nut C", "right end")
  tie(tab, "nut C", "middle")
  expect straps(tab).size == 5 and not tab.is_disabled("Undo")
}

type Move = nudge | undo | change_walls | reload

const moves: List<Move> = [:nudge, :nudge, :nudge, :undo, :undo, :change_walls, :reload]

fn wall_in(tab: BrowserTab) -> Int {
  if tab.is_visible("Nursery Slab") { 0 } else { 1 }
}

// Each nudge takes a bag 10 cm to the left, so its place shows how many of them have been kept.
test "however two tabs take turns, both show every change that hasn't been undone" {
  set_time_limit(120s)
  var rng = random.new(each(1, 2, 3, 4, 5, 6)), nudges = [0, 0]
  tabs = [open_tab("/"), open_tab("/")]
  bags = [("Tie Snacks", 450), ("Tie Water", 460)]
  for _ in 0..25 {
    tab = tabs[rng.below(2)]
    wall = wall_in(tab)
    match moves[rng.below(moves.size)] {
      :nudge => {
        tab.press_in(bags[wall].0, "left")
        nudges[wall] += 1
      }
      :undo => if not tab.is_disabled("Undo") {
        tab.click("Undo")
        nudges[wall] -= 1
      }
      :change_walls => go_to_night(tab, 2 - wall)
      :reload => tab.reload()
    }

    for seen in tabs {
      (bag, y) = bags[wall_in(seen)]
      x = 300 - 10 * nudges[wall_in(seen)]
      expect seen.attribute(bag, "transform") == "translate({x}.0 {y}.0)"
    }
  }
}

test "a save with a loose end, or with the wrong gear, is set aside" {
  tab = open_tab("/")
  tie(tab, "nut C", "right end")
  text = tab.stored(:local, "progress") else panic("nothing was saved")
  (sound, damaged) = each((`"anchor":2`, `"ring":2`), (`"anchors":3`, `"anchors":9`))
  tab.store(:local, "progress", text.replace(sound, damaged))
  tab.reload()
  expect straps(tab).size == 3
}

test "a saved strap that's tied to its own ring costs only that wall's rig" {
  tab = open_tab("/")
  adopt_solution(tab)
  sleep_until_dawn(tab)
  go_to_night(tab, 2)
  adopt_solution(tab)
  text = tab.stored(:local, "progress") else panic("nothing was saved")
  tab.store(:local, "progress", text.replace(`"to":{"anchor":1}`, `"to":{"ring":1}`))
  tab.reload()
  expect tab.is_visible("Rusty Twins") and straps(tab).is_empty()
  go_to_night(tab, 1)
  expect straps(tab).size == 4 and tab.count(css(".nights .earned")) == 3
}

test "a saved count of stars that no night could earn is set aside, and the others are kept" {
  tab = open_tab("/")
  stars = `[["slab",9223372036854775807],["pig",2],["goat",99],["summit",-1]]`
  tab.store(:local, "progress", `{"level":"summit","best_stars":` + stars + "}")
  tab.reload()
  adopt_solution(tab)
  sleep_until_dawn(tab)
  expect tab.is_visible("You've reached the summit, with 5 of 21 stars!")
}
