// One rig has one night, however it was tied, saved or sent.
import test_tabs { BrowserTab, css, open_tab }
import ../player { go_to_night, move_end, select_strap, share, sleep_until_dawn, tie, use_solution }

with test_tabs

// The tags at dusk, and then the whole morning report.
fn night_of(tab: BrowserTab) -> List<Text> {
  dusk = tab.texts(css(".strap-load, .anchor-load"))
  sleep_until_dawn(tab)
  dusk + tab.texts(css(".panel :is(.verdict, .goals, .teapot-news, .loads tr, .events)"))
}

test "a strap that's untied and tied again as it was leaves the night as it was" {
  set_time_limit(120s)
  tab = open_tab("/")
  go_to_night(tab, 7)
  use_solution(tab)
  move_end(tab, 3, "shrub D", "nut C")
  first = night_of(tab)
  expect tab.texts(css(".strap-table strong"))[..4] == ["0.87 kN", "1.26 kN", "0.94 kN", "1.43 kN"]

  tab.click("Change the rig")
  select_strap(tab, 4)
  tab.click("Untie")
  tie(tab, "ring 3", "right end")
  expect night_of(tab) == first
  tab.reload()
  expect night_of(tab) == first
  expect night_of(open_tab(share(tab), browser: "friend")) == first
}
