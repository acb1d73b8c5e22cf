// Moving the anchors and the platform of My wall.
import test_tabs { BrowserTab, css }
import ../player {
  change_the_wall, go_to_my_wall, lengths, open_my_wall, open_touch_screen, open_won_wall,
  stars_on_tab,
}
import ../pointers { cm, finger, mouse }
import ../rules/limits { Breach }

with test_tabs

fn place_of(tab: BrowserTab, name: Str) -> Text {
  (tab.attribute("Move {name}", "transform") else "").replace("translate", "").replace(".0", "")
}

test "an anchor is moved by a drag or by keys, and its strap follows with the same slack" {
  set_time_limit(120s)
  tab = open_won_wall()
  change_the_wall(tab)
  if each(true, false) {
    mouse.drag(tab, cm(475.0, 90.0), cm(475.0, 140.0))
  } else {
    for _ in 0..5 { tab.press_in("Move nut C", "down") }
  }

  expect lengths(tab) == ["231 cm", "228 cm", "80 cm", "230 cm"]
  tab.reload()
  expect lengths(tab)[3] == "230 cm" and stars_on_tab(tab, 8) == 0
}

test "a drag shows its loads as it goes, and is one step to undo" {
  set_time_limit(120s)
  tab = open_won_wall()
  change_the_wall(tab)
  before = tab.texts(css(".strap-load"))
  mouse.start_drag(tab, cm(300.0, 380.0), cm(300.0, 340.0))
  mouse.move(tab, cm(250.0, 300.0))
  expect place_of(tab, "the platform") == "(250 290)" and tab.texts(css(".strap-load")) != before
  mouse.lift(tab)
  tab.click("Undo")
  expect tab.texts(css(".strap-load")) == before and stars_on_tab(tab, 8) == 3
}

test "a drag that's dropped, or that ends where it began, costs no stars" {
  set_time_limit(120s)
  tab = open_won_wall()
  change_the_wall(tab)
  mouse.start_drag(tab, cm(470.0, 95.0), cm(500.0, 200.0))
  if each(true, false) { tab.press("escape") } else { mouse.move(tab, cm(470.0, 95.0)) }
  mouse.lift(tab)
  expect place_of(tab, "nut C") == "(470 95)" and stars_on_tab(tab, 8) == 3
}

test "a drag stops at the rock's edge, and 50 cm short of an anchor or a dot" {
  set_time_limit(120s)
  (name, from, to, stop) = each(
    ("nut C", cm(470.0, 95.0), cm(770.0, 2.0), "(550 20)"),
    ("weak bolt B", cm(360.0, 150.0), cm(360.0, 598.0), "(360 580)"),
    ("bolt A", cm(160.0, 140.0), cm(160.0, 360.0), "(160 324)"),
    ("bolt A", cm(160.0, 140.0), cm(350.0, 140.0), "(311 140)"),
    ("the platform", cm(300.0, 370.0), cm(300.0, 150.0), "(300 186)"),
    ("the platform", cm(300.0, 370.0), cm(10.0, 370.0), "(130 370)"),
  )
  tab = open_my_wall()
  change_the_wall(tab)
  mouse.drag(tab, from, to)
  expect place_of(tab, name) == stop and tab.count(css(".toast")) == 0
}

test "a key's step past a limit is refused, saying why, and Shift takes a smaller one" {
  tab = open_my_wall()
  change_the_wall(tab)
  for _ in 0..8 { tab.press_in("Move nut C", "up") }
  expect place_of(tab, "nut C") == "(470 25)" and tab.is_visible(Breach.off_the_rock.reason)
  tab.press_in("Move nut C", "shift+up")
  tab.press_in("Move the platform", "right")
  expect place_of(tab, "nut C") == "(470 24)" and place_of(tab, "the platform") == "(310 370)"
}

test "while the rig is being changed, the arrow keys move no anchor" {
  tab = open_my_wall()
  for dot in ["Tie nut C", "Tie middle"] { tab.press_in(dot, "down") }
  expect tab.is_disabled("Undo")
}

test "on a phone, a finger moves an anchor, and the form fits" {
  tab = open_touch_screen(360, 740)
  go_to_my_wall(tab)
  tab.tap("Change the wall")
  finger.drag(tab, cm(470.0, 95.0), cm(470.0, 195.0))
  expect place_of(tab, "nut C") == "(470 195)" and not tab.overflows_horizontally(css("html"))
}
