// Which nights add to the player's stars, and how many they add.
import test_tabs { BrowserTab, css, open_tab }
import ../player { sleep_until_dawn, tie, use_solution }

with test_tabs

fn stars_in_report(tab: BrowserTab) -> Int { tab.count(css(".verdict .earned")) }

fn stars_on_tabs(tab: BrowserTab) -> Int { tab.count(css(".nights .earned")) }

test "a night on the guidebook's rig shows its stars, and adds none" {
  tab = open_tab("/")
  tie(tab, "bolt A", "middle")
  use_solution(tab)
  sleep_until_dawn(tab)
  expect (stars_in_report(tab), stars_on_tabs(tab)) == (3, 0)
}
