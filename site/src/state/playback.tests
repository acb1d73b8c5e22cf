import test_tabs { BrowserTab, css, open_tab, wait }
import ../player { straps }

with test_tabs

fn start_night() -> BrowserTab {
  tab = open_tab("/")
  tab.set_frame_rate(5)
  tab.click("Sleep on it")
  tab
}

fn clock(tab: BrowserTab) -> Text { tab.texts(css(".clock")).join("") }

test "an hour takes four seconds, and the clock stops for Pause and at dawn" {
  tab = start_night()
  wait(4s)
  tab.click("Pause")
  paused_at = clock(tab)
  expect "22:54" <= paused_at <= "23:00"
  wait(2s)
  expect clock(tab) == paused_at

  tab.click("Play")
  wait(30s)
  expect clock(tab) == "06:00"
  tab.click("Play")
  expect clock(tab) == "22:00"
}

test "winding the night shows the tea, the bolt going and the parachutes, and takes them back" {
  tab = start_night()
  tab.type("Time of night", "760")
  expect clock(tab) == "01:10" and tab.count(css(".steam")) == 1
  expect tab.attribute(css(".rider-ada"), "transform") == "translate(-85.0 -4.0)"

  tab.type("Time of night", "1080")
  expect clock(tab) == "02:30" and tab.texts(css(".anchor-load"))[1] == "let go"
  tab.type("Time of night", "1200")
  expect (tab.count(css(".rider")), tab.count(css(".parachutist"))) == (0, 2)

  tab.type("Time of night", "0")
  expect (tab.count(css(".rider")), tab.count(css(".parachutist, .scar, .steam"))) == (2, 0)
  expect tab.texts(css(".tilt")) == ["Tilt 2°"]
}

test "the night can't begin until everything is tied, and the page says what isn't" {
  tab = open_tab("/")
  tab.click("Untie everything")
  expect tab.is_disabled("Sleep on it")
    and tab.has_text(css(".advice"), "Nothing holds up the platform")
  for point in ["Tie bolt A", "Tie middle"] { tab.press_in(point, "enter") }
  expect tab.is_disabled("Sleep on it") and tab.has_text(css(".advice"), "Nothing holds up Snacks")
  for point in ["Tie Snacks", "Tie middle"] { tab.press_in(point, "enter") }
  expect not tab.is_disabled("Sleep on it")
}

test "the rig can't be changed during the night, and a half-tied strap is dropped" {
  tab = open_tab("/")
  for point in ["Tie nut C", "Tie right end", "Tie bolt A"] { tab.press_in(point, "enter") }
  tab.click("Sleep on it")
  tab.press("ctrl+z")
  tab.press("delete")
  tab.click("Change the rig")
  tab.press_in("Tie middle", "enter")
  expect straps(tab).size == 4
}
