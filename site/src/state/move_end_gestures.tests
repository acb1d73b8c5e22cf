// Moving a strap's end with a mouse, a finger or the keyboard.
import test_tabs { BrowserTab, css, open_tab }
import ../player { open_touch_screen, select_strap, sleep_until_dawn, stars_on_tab, straps }
import ../pointers { cm, finger, mouse, second_finger }

with test_tabs

const upper_handle = "Move strap 2's end from weak bolt B"
const lower_handle = "Move strap 2's end from right end"

fn selected(tab: BrowserTab) -> List<Text> { tab.texts(css(".open .ends, .open .length")) }

fn open_strap_2() -> BrowserTab {
  tab = open_tab("/")
  select_strap(tab, 2)
  tab
}

fn open_phone() -> BrowserTab {
  tab = open_touch_screen(390, 800)
  select_strap(tab, 2)
  tab
}

fn lengthen_to_238(tab: BrowserTab) {
  tab.type("Slack", "10")
  expect selected(tab) == ["Weak bolt B to right end", "238 cm"]
}

fn expect_as_it_began(tab: BrowserTab) {
  expect straps(tab) == ["Bolt A to left end", "Weak bolt B to right end", "Middle to Snacks"]
  expect selected(tab) == ["Weak bolt B to right end", "228 cm"] and tab.is_disabled("Undo")
  expect tab.count(css(".loose-strap, .stage [aria-pressed=true], .toast")) == 0
}

test "an end that's dragged to nut C is one step to undo, is saved, and wins the first night" {
  set_time_limit(120s)
  tab = open_strap_2()
  tab.hover(upper_handle)
  tab.pointer_down()
  mouse.move(tab, cm(480.0, 110.0))
  expect tab.attribute(css(".loose-strap"), "d") == "M420.0 370.0L470.0 95.0"
  mouse.lift(tab)
  expect selected(tab) == ["Nut C to right end", "280 cm"] and tab.is_visible("2 straps left")

  tab.click("Undo")
  expect selected(tab) == ["Weak bolt B to right end", "228 cm"] and tab.is_disabled("Undo")
  tab.click("Redo")
  tab.reload()
  sleep_until_dawn(tab)
  expect stars_on_tab(tab, 1) == 3
  expect tab.texts(css("tr", text: "Nut C2.50 kN1.03 kNheld")).size == 1
}

fn tab_to(tab: BrowserTab, target: Str, key: Str) {
  for _ in 0..30 {
    if tab.is_focused(target) { return }
    tab.press(key)
  }

  panic("{key} doesn't reach {target}")
}

test "an end is moved by Tab and Enter alone, and keeps its slack" {
  tab = open_strap_2()
  lengthen_to_238(tab)
  tab_to(tab, upper_handle, "shift+tab")
  tab.press("enter")
  expect tab.is_visible("Moving strap 2's end from weak bolt B. Now choose a dot.")
  tab_to(tab, "Tie nut C", "tab")
  tab.press("enter")
  expect selected(tab) == ["Nut C to right end", "290 cm"]
}

test "on a phone an end is moved by two taps, even unsteady ones, or by a finger's drag" {
  set_time_limit(120s)
  tab = open_phone()
  lengthen_to_238(tab)
  if each(true, false) {
    tab.tap(upper_handle)
    tab.tap("Tie nut C")
  } else {
    finger.start_drag(tab, cm(372.0, 192.0), cm(369.0, 181.0))
    if each(true, false) {
      finger.lift(tab)
      tab.tap("Tie nut C")
    } else {
      finger.move(tab, cm(470.0, 95.0))
      finger.lift(tab)
    }
  }

  expect selected(tab) == ["Nut C to right end", "290 cm"]
}

test "a drag to bare rock, back home or ended by Escape changes nothing, and a dot still ties" {
  set_time_limit(120s)
  tab = open_strap_2()
  for (x, y, is_escaped) in [(520.0, 250.0, false), (360.0, 150.0, false), (470.0, 95.0, true)] {
    tab.hover(upper_handle)
    tab.pointer_down()
    mouse.move(tab, cm(260.0, 220.0))
    mouse.move(tab, cm(x, y))
    if is_escaped { tab.press("escape") }
    mouse.lift(tab)
    expect_as_it_began(tab)
  }

  tab.drag("Tie right end", "Tie nut C")
  expect straps(tab)[1..] == ["Weak bolt B to right end", "Middle to Snacks", "Right end to nut C"]
}

type LettingGo = escape | bare_rock | own_dot | same_handle | another_strap

test "an end that has been picked up can be let go of, and the next dot then starts a new strap" {
  set_time_limit(120s)
  tab = open_strap_2()
  tab.click(upper_handle)
  expect tab.attribute(upper_handle, "aria-pressed") == "true"
  match each(LettingGo.all) {
    :escape => tab.press("escape")
    :bare_rock => mouse.tap(tab, cm(520.0, 250.0))
    :own_dot => tab.click("Tie weak bolt B")
    :same_handle => tab.click(upper_handle)
    :another_strap => for number in [1, 2] { select_strap(tab, number) }
  }

  expect_as_it_began(tab)
  tab.click("Tie nut C")
  expect tab.has_text(css(".advice"), "Tying from nut C")
}

test "with nothing in the hand, Escape still deselects, and the handles go" {
  tab = open_strap_2()
  expect tab.count(css(".end-handle")) == 2
  tab.press("escape")
  expect tab.count(css(".end-handle, .open")) == 0
}

test "a press on a handle takes the place of whatever was in the hand" {
  tab = open_strap_2()
  for target in [each(upper_handle, "Tie bolt A"), lower_handle, "Tie middle"] { tab.click(target) }
  expect straps(tab) == ["Bolt A to left end", "Weak bolt B to middle", "Middle to Snacks"]
}

test "a second finger can't drop an end that the first is dragging, and an interruption does" {
  set_time_limit(120s)
  tab = open_phone()
  finger.start_drag(tab, cm(372.0, 192.0), cm(470.0, 95.0))
  second_finger.tap(tab, cm(160.0, 140.0))
  expect tab.is_disabled("Undo") and tab.attribute(css(".aimed"), "aria-label") == "Tie nut C"
  tab.cancel_touch()
  expect_as_it_began(tab)
}
