import test_tabs { BrowserTab, css }
import ../player {
  add_event, change_the_wall, open_my_wall, open_won_wall, save_event, sleep_until_dawn,
  stars_on_tab,
}
import ../rules/limits { Breach }

with test_tabs

fn forecast(tab: BrowserTab) -> List<Text> { tab.texts(css(".forecast li")) }

fn open_form() -> BrowserTab {
  tab = open_my_wall()
  change_the_wall(tab)
  tab
}

test "Bo can't roll during his tea or just before it, and events are listed in order of time" {
  tab = open_form()
  add_event(tab, [("Who", "Bo"), ("When", each("01:40", "00:30"))])
  expect tab.is_visible(Breach.busy.reason) and forecast(tab).size == 5
  save_event(tab, [("When", "01:50")])
  add_event(tab, [("Who", "Ada"), ("When", "01:40"), ("Where", "0")])
  tab.reload()
  expect forecast(tab) == [
    "22:40 Ada rolls to the far left",
    "23:30 A gust swings the luggage",
    "00:40 Bo makes tea on the right",
    "01:40 Ada rolls to the middle",
    "01:50 Bo rolls to the right",
    "02:30 The weak bolt lets go",
    "04:20 Bo rolls to the far right",
  ]
}

test "the weak bolt's going can be moved, but neither removed nor repeated" {
  tab = open_form()
  if each(true, false) {
    tab.click("Remove 02:30 The weak bolt lets go")
  } else {
    add_event(tab, [("What", "The weak bolt goes")])
    tab.click("Cancel")
  }

  expect tab.is_visible("The weak bolt goes exactly once.") and tab.is_disabled("Undo")
  tab.click("Change 02:30 The weak bolt lets go")
  save_event(tab, [("When", "22:10")])
  expect forecast(tab)[0] == "22:10 The weak bolt lets go" and forecast(tab).size == 5
}

test "the goat can't leave before it arrives" {
  tab = open_form()
  add_event(tab, [("What", "The goat arrives"), ("When", "03:00"), ("Where", "-100")])
  add_event(tab, [("What", "The goat leaves"), ("When", "02:50")])
  expect tab.is_visible("The goat can leave only after it has arrived.")
  save_event(tab, [("When", "03:10")])
  tab.click("Remove 03:00 The goat lands on the far left")
  expect forecast(tab)[4..6] == ["03:00 The goat lands on the far left", "03:10 The goat leaves"]
}

test "a gust or a place past its limit is refused, saying why" {
  tab = open_form()
  add_event(tab, [("What", "A gust"), ("Force", "-501")])
  save_event(tab, [("What", "Tea"), ("Where", "101")])
  expect tab.is_visible(Breach.gust.reason) and tab.is_visible(Breach.place.reason)
  expect forecast(tab).size == 5
}

test "an event that's saved unchanged costs no stars, and a changed one comes true" {
  tab = open_won_wall()
  change_the_wall(tab)
  for event in forecast(tab) {
    tab.click("Change {event}")
    tab.click("Save")
  }

  expect stars_on_tab(tab, 8) == 3
  tab.click("Change 23:30 A gust swings the luggage")
  expect tab.value("Force") == "60"
  save_event(tab, [("Force", "-210")])
  tab.click("Remove 22:40 Ada rolls to the far left")
  expect stars_on_tab(tab, 8) == 0
  sleep_until_dawn(tab)
  expect tab.texts(css(".log li"))[1] == "23:30 A gale swings the luggage"
}
