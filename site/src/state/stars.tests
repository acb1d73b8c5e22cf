// Which nights add to the player's stars, and how many they add.
import test_tabs { BrowserTab, css, open_tab }
import ../player { go_to_night, link_to, sleep_until_dawn, tie, use_solution }
import ../rules/guidebook
import ../rules/rig { Rig }
import ../rules/walls { Level }

with test_tabs

const notice = "This rig is borrowed, so its stars aren't added to yours."

fn stars_in_report(tab: BrowserTab) -> Int { tab.count(css(".verdict .earned")) }

fn stars_on_tabs(tab: BrowserTab) -> Int { tab.count(css(".nights .earned")) }

test "a night on the guidebook's rig shows its stars, and adds none" {
  tab = open_tab("/")
  tie(tab, "bolt A", "middle")
  use_solution(tab)
  sleep_until_dawn(tab)
  expect (stars_in_report(tab), stars_on_tabs(tab)) == (3, 0) and tab.is_visible(notice)
}

test "a friend's rig earns stars after one small change" {
  tab = open_tab("/")
  tie(tab, "bolt A", "middle")
  tab.visit(link_to(:slab, guidebook.solution(:slab)))
  tab.press_in("Tie Snacks", "down")
  sleep_until_dawn(tab)
  expect stars_on_tabs(tab) == 3 and not tab.is_visible(notice)
}

test "the hint doesn't take away a rig that the player has already tied" {
  tab = open_tab("/")
  tie(tab, "nut C", "right end")
  use_solution(tab)
  expect tab.is_visible("Your rig") and not tab.is_visible("Back to my rig")
  sleep_until_dawn(tab)
  expect stars_on_tabs(tab) == 3
}

test "a night that loses the teapot leaves two stars, after a reload and the guidebook's night" {
  tab = open_tab("/")
  tie(tab, "nut C", "right end")
  tab.type("Slack", "40")
  sleep_until_dawn(tab)
  expect tab.texts(css(".goals li, .teapot-news h3")) == [
    "The sleepers and their luggage are still up",
    "No anchor was overloaded",
    "The teapot departed at 12°",
  ]
  expect (stars_in_report(tab), stars_on_tabs(tab)) == (2, 2)
  tab.reload()
  expect stars_on_tabs(tab) == 2
  use_solution(tab)
  sleep_until_dawn(tab)
  expect (stars_in_report(tab), stars_on_tabs(tab)) == (3, 2)
}

test "the summit's total keeps the stars that were saved, and leaves out a borrowed rig's" {
  tab = open_tab("/")
  tab.store(:local, "progress", `{"best_stars":[["slab",3],["summit",1]]}`)
  go_to_night(tab, 7)
  use_solution(tab)
  sleep_until_dawn(tab)
  expect tab.is_visible("You've reached the summit, with 4 of 21 stars!")
}

// The report's tests have these rigs too. A slack backup costs the teapot, and on the third wall a
// short strap rips out the shrub as well.
fn rig_that_earns(stars: Int) -> (Level, Rig) {
  if stars > 1 {
    var backed_up = guidebook.solution(:slab)
    backed_up.set_slack(4, if stars == 2 { 50 } else { 0 })
    return (:slab, backed_up)
  }

  var rig = guidebook.solution(:seesaw)
  rig.untie(3)
  rig.set_slack(rig.tie(:anchor(0), :anchor(2)), -30)
  (:seesaw, rig)
}

// What's pressed after a link has been opened, and whether its rig is then the player's own.
const ways: List<(List<Text>, Bool)> = [
  ([], false),
  (["Undo", "Redo"], false),
  (["Back to my rig", "Undo"], false),
  (["Untie everything", "Undo"], false),
  (["Lengthen", "Shorten"], true),
  (["Lengthen", "Shorten", "Undo", "Undo"], false),
  (["Lengthen", "Shorten", "Undo", "Undo", "Redo", "Redo"], true),
]

test "a night adds just the stars that it earned, and only if the rig is the player's own" {
  set_time_limit(120s)
  earned = each(1, 2, 3)
  (level, rig) = rig_that_earns(earned)
  (buttons, is_own) = ways[each(0..ways.size)]
  tab = open_tab(link_to(level, rig))
  tab.click(css(".straps li:first-child .strap-row"))
  for button in buttons { tab.click(button) }
  sleep_until_dawn(tab)
  expect (stars_in_report(tab), stars_on_tabs(tab)) == (earned, if is_own { earned } else { 0 })
  expect tab.is_visible(notice) == not is_own
}
