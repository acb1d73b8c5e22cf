// Moving the anchors and the platform of My wall.
import test_tabs { BrowserTab, css }
import ../player {
  change_the_wall, go_to_my_wall, lengths, open_my_wall, open_touch_screen, open_won_wall,
  stars_on_tab,
}
import ../rules/limits { Breach }

with test_tabs

fn start_drag(tab: BrowserTab, from: (F64, F64), to: (F64, F64)) {
  tab.point_at(css(".stage"), from.0, from.1)
  tab.pointer_down()
  tab.point_at(css(".stage"), to.0, to.1)
}

fn place_of(tab: BrowserTab, name: Str) -> Text {
  (tab.attribute("Move {name}", "transform") else "").replace("translate", "").replace(".0", "")
}

test "an anchor is moved by a drag or by keys, and its strap follows with the same slack" {
  set_time_limit(120s)
  tab = open_won_wall()
  change_the_wall(tab)
  if each(true, false) {
    start_drag(tab, (475.0, 90.0), (475.0, 140.0))
    tab.pointer_up()
  } else {
    for _ in 0..5 { tab.press_in("Move nut C", "down") }
  }

  expect lengths(tab) == ["231 cm", "228 cm", "80 cm", "230 cm"]
  tab.reload()
  expect lengths(tab)[3] == "230 cm" and stars_on_tab(tab, 8) == 0
}

test "a drag shows its loads as it goes, and is one step to undo" {
  set_time_limit(120s)
  tab = open_won_wall()
  change_the_wall(tab)
  before = tab.texts(css(".strap-load"))
  start_drag(tab, (300.0, 380.0), (300.0, 340.0))
  tab.point_at(css(".stage"), 250.0, 300.0)
  expect place_of(tab, "the platform") == "(250 290)" and tab.texts(css(".strap-load")) != before
  tab.pointer_up()
  tab.click("Undo")
  expect tab.texts(css(".strap-load")) == before and stars_on_tab(tab, 8) == 3
}

test "a drag that's dropped, or that ends where it began, costs no stars" {
  set_time_limit(120s)
  tab = open_won_wall()
  change_the_wall(tab)
  start_drag(tab, (470.0, 95.0), (500.0, 200.0))
  if each(true, false) { tab.press("escape") } else { tab.point_at(css(".stage"), 470.0, 95.0) }
  tab.pointer_up()
  expect place_of(tab, "nut C") == "(470 95)" and stars_on_tab(tab, 8) == 3
}

test "a drag stops at the rock's edge, and 50 cm short of an anchor or a dot" {
  set_time_limit(120s)
  (name, from, to, stop) = each(
    ("nut C", (470.0, 95.0), (770.0, 2.0), "(550 20)"),
    ("weak bolt B", (360.0, 150.0), (360.0, 598.0), "(360 580)"),
    ("bolt A", (160.0, 140.0), (160.0, 360.0), "(160 324)"),
    ("bolt A", (160.0, 140.0), (350.0, 140.0), "(311 140)"),
    ("the platform", (300.0, 370.0), (300.0, 150.0), "(300 186)"),
    ("the platform", (300.0, 370.0), (10.0, 370.0), "(130 370)"),
  )
  tab = open_my_wall()
  change_the_wall(tab)
  start_drag(tab, from, to)
  tab.pointer_up()
  expect place_of(tab, name) == stop and tab.count(css(".toast")) == 0
}

test "a key's step past a limit is refused, saying why, and Shift takes a smaller one" {
  tab = open_my_wall()
  change_the_wall(tab)
  for _ in 0..8 { tab.press_in("Move nut C", "up") }
  expect place_of(tab, "nut C") == "(470 25)" and tab.is_visible(Breach.off_the_rock.reason)
  tab.press_in("Move nut C", "shift+up")
  tab.press_in("Move the platform", "right")
  expect place_of(tab, "nut C") == "(470 24)" and place_of(tab, "the platform") == "(310 370)"
}

test "while the rig is being changed, the arrow keys move no anchor" {
  tab = open_my_wall()
  for dot in ["Tie nut C", "Tie middle"] { tab.press_in(dot, "down") }
  expect tab.is_disabled("Undo")
}

test "on a phone, a finger moves an anchor, and the form fits" {
  tab = open_touch_screen(360, 740)
  go_to_my_wall(tab)
  tab.tap("Change the wall")
  tab.finger_down(css(".stage"), 470.0, 95.0)
  tab.finger_move(css(".stage"), 470.0, 195.0)
  tab.finger_up()
  expect place_of(tab, "nut C") == "(470 195)" and not tab.overflows_horizontally(css("html"))
}
