import test_tabs { BrowserTab, css, open_tab }
import ../player {
  four_straps, go_to_night, lengths, open_my_wall, open_touch_screen, start_from, straps,
  use_solution,
}
import ../pointers { cm, mouse }

with test_tabs

fn advice(tab: BrowserTab) -> Text { tab.texts(css(".advice")).join("") }

test "a strap is tied by dragging to somewhere near a point" {
  tab = open_tab("/")
  mouse.start_drag(tab, cm(470.0, 95.0), cm(440.0, 380.0))
  expect tab.attribute(css(".loose-strap"), "d") == "M470.0 95.0L420.0 370.0"
  mouse.lift(tab)
  expect tab.texts(css(".open .ends, .open .length")) == ["Nut C to right end", "280 cm"]
}

test "a strap is tied by two clicks, and a second click on one point lets go of it" {
  tab = open_tab("/")
  for point in ["Tie bolt A", "Tie bolt A", "Tie nut C", "Tie Snacks"] { tab.click(point) }
  expect straps(tab)[3..] == ["Nut C to Snacks"]
}

test "a strap is tied by two taps on a phone" {
  tab = open_touch_screen(390, 800)
  for point in ["Tie nut C", "Tie right end"] { tab.tap(point) }
  expect straps(tab)[3..] == ["Nut C to right end"]
}

test "a drag that ends on bare rock, or by Escape, ties nothing" {
  tab = open_tab("/")
  mouse.drag(tab, cm(470.0, 95.0), cm(520.0, 250.0))
  mouse.start_drag(tab, cm(470.0, 95.0), cm(420.0, 370.0))
  tab.press("escape")
  mouse.lift(tab)
  expect (straps(tab).size, tab.count(css(".loose-strap"))) == (3, 0)
}

test "carrying a bag lengthens its strap as one step, and Escape puts it back" {
  tab = open_tab("/")
  mouse.start_drag(tab, cm(300.0, 500.0), cm(300.0, 520.0))
  mouse.move(tab, cm(300.0, 540.0))
  mouse.lift(tab)
  expect lengths(tab)[2] == "120 cm"

  mouse.start_drag(tab, cm(300.0, 540.0), cm(100.0, 300.0))
  tab.press("escape")
  mouse.lift(tab)
  expect lengths(tab)[2] == "120 cm"
  tab.press("ctrl+z")
  expect lengths(tab)[2] == "80 cm" and tab.is_disabled("Undo")
}

test "Ctrl+Z during a drag drops the drag, and undoes the step before it" {
  tab = open_tab("/")
  tab.press_in("Tie Snacks", "down")
  expect lengths(tab)[2] == "90 cm"
  mouse.start_drag(tab, cm(300.0, 510.0), cm(300.0, 550.0))
  expect lengths(tab)[2] == "130 cm"
  tab.press("ctrl+z")
  mouse.move(tab, cm(300.0, 560.0))
  mouse.lift(tab)
  expect lengths(tab)[2] == "80 cm" and tab.is_disabled("Undo")
  tab.click("Redo")
  expect lengths(tab)[2] == "90 cm" and tab.is_disabled("Redo")
}

test "a half-tied strap is dropped by opening the wall's form, and by starting from another wall" {
  tab = open_my_wall()
  for target in ["Tie nut C", "Change the wall", "Done", "Tie middle"] { tab.click(target) }
  expect straps(tab).is_empty() and advice(tab).starts_with("Tying from middle")
  start_from(tab, "Nursery Slab")
  tab.click("Tie nut C")
  expect straps(tab) == four_straps[..3] and advice(tab).starts_with("Tying from nut C")
}

test "a half-tied strap outlasts the Undo button, but not Ctrl+Z or another tab's change" {
  (tab, other) = (open_tab("/"), open_tab("/"))
  for key in ["down", "enter"] { tab.press_in("Tie Snacks", key) }
  tab.click("Undo")
  expect advice(tab).starts_with("Tying from Snacks")
  if each(true, false) { tab.press("ctrl+z") } else { other.press_in("Tie Snacks", "left") }
  expect advice(tab).starts_with("Drag between two white dots")
}

test "a strap is selected in the picture, and Delete unties it" {
  tab = open_tab("/")
  mouse.drag(tab, cm(170.0, 255.0), cm(170.0, 255.0))
  tab.press("delete")
  expect straps(tab) == ["Weak bolt B to right end", "Middle to Snacks"]
}

test "the keyboard moves a bag, and ties straps until they run out" {
  tab = open_tab("/")
  tab.press_in("Tie Snacks", "down")
  expect lengths(tab)[2] == "90 cm"
  for _ in 0..3 {
    tab.press_in("Tie nut C", "enter")
    tab.press_in("Tie middle", "space")
  }

  expect straps(tab).size == 5
  expect tab.is_visible("You're out of straps. Untie one to use it elsewhere.")
}

test "a click between two close dots picks the nearer, and doesn't tie them together" {
  tab = open_tab("/")
  for _ in 0..5 { tab.press_in("Tie Snacks", "up") }
  mouse.drag(tab, cm(300.0, 378.0), cm(300.0, 378.0))
  expect straps(tab).size == 3 and tab.has_text(css(".advice"), "Tying from middle")
}

test "a second click on a dot ties the strap to it, though another dot is close by" {
  tab = open_tab("/")
  for _ in 0..6 { tab.press_in("Tie Snacks", "up") }
  mouse.tap(tab, cm(470.0, 95.0))
  mouse.tap(tab, cm(300.0, 370.0))
  expect straps(tab)[3..] == ["Nut C to middle"]
}

// The middle eye is at y = 370, and the bag is moved up to 390. A strap snaps from 34 cm away.
test "wherever a strap's end is put, by a drag or a click, it's tied to the dot that it's shown on" {
  set_time_limit(120s)
  tab = open_tab("/")
  for _ in 0..6 { tab.press_in("Tie Snacks", "up") }
  is_drag = each(true, false)
  for y in 329..=433 by 8 {
    if is_drag {
      mouse.start_drag(tab, cm(470.0, 95.0), cm(300.0, F64(y)))
    } else {
      mouse.tap(tab, cm(470.0, 95.0))
      mouse.move(tab, cm(300.0, F64(y)))
    }

    (name, dot) = if y < 380 { ("middle", 370) } else { ("Snacks", 390) }
    is_in_reach = (y - dot).abs() <= 34
    expect tab.count(css(".aimed")) == if is_in_reach { 1 } else { 0 }
    expect not is_in_reach or tab.attribute(css(".aimed"), "aria-label") == "Tie {name}"

    if not is_drag { tab.pointer_down() }
    mouse.lift(tab)
    expect straps(tab)[3..].join("") == if is_in_reach { "Nut C to {name}" } else { "" }
    expect tab.count(css(".loose-strap")) == 0
    if is_in_reach { tab.press("ctrl+z") }
  }
}

test "a ring is moved by its grip" {
  tab = open_tab("/")
  go_to_night(tab, 2)
  use_solution(tab)
  mouse.drag(tab, cm(130.0, 255.0), cm(150.0, 205.0))
  expect tab.attribute(css(".ring"), "transform") == "translate(192.0 205.0)"
}
