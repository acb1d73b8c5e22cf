// On a short screen, a selected strap's controls appear over the picture, and so under the finger.
import random
import test_tabs { css, open_tab }
import ../player {
  borrow_over_one_strap, change_the_wall, go_to_my_wall, go_to_night, heading, lengths,
  open_touch_screen, straps, title,
}
import ../pointers { Pixel, cm, finger, mouse, pixel_of, scroll_to, scrolled }
import ../rules/vector { Vector }

with test_tabs

test "a tap that selects a strap leaves its length, and the very next tap lengthens it" {
  tab = open_touch_screen(844, 390)
  finger.tap(tab, Pixel { x: 413.0, y: each(299.0, 314.0) })
  expect tab.texts(css(".open .length")) == ["228 cm"] and tab.is_disabled("Undo")
  tab.tap("Lengthen")
  expect lengths(tab)[1] == "229 cm"
  tab.reload()
  expect lengths(tab)[1] == "229 cm"
}

test "a tap that selects a strap of the guidebook's doesn't cost the player their own rig" {
  tab = open_touch_screen(844, 390)
  borrow_over_one_strap(tab)
  scroll_to(tab, 0.0)
  finger.tap(tab, Pixel { x: 211.0, y: 299.0 })
  expect tab.texts(css(".open .length")) == ["231 cm"] and heading(tab) == "The guidebook's rig"
  tab.reload()
  expect straps(tab) == ["Bolt A to middle"]
}

test "a strap that's tied by two taps just reaches" {
  tab = open_touch_screen(360, 520)
  go_to_night(tab, 4)
  scroll_to(tab, 0.0)
  for dot in ["Tie shrub B", "Tie Books"] { tab.tap(dot) }
  expect tab.texts(css(".open .length, .fit")) == ["405 cm", "Just reaches"]
}

test "a tap still gives a dot the focus, and takes it from a field, which is then saved" {
  tab = open_touch_screen(390, 800)
  tab.tap("Tie Snacks")
  tab.press("down")
  expect lengths(tab)[2] == "90 cm"

  go_to_my_wall(tab)
  change_the_wall(tab)
  tab.type("Title", "Tapped")
  scroll_to(tab, 0.0)
  finger.tap(tab, pixel_of(tab, cm(60.0, 250.0)))
  tab.reload()
  expect title(tab) == "Tapped"
}

test "a tap on the picture still closes a menu" {
  tab = open_touch_screen(390, 800)
  go_to_my_wall(tab)
  tab.tap("Start from")
  expect tab.is_visible("Flying Pig")
  finger.tap(tab, pixel_of(tab, cm(560.0, 250.0)))
  expect not tab.is_visible("Flying Pig")
}

// These are on Night 1, which begins with straps from dot 0 to 3, from 1 to 5, and from 4 to 6.
const dots: List<Vector> = [
  cm(160.0, 140.0), cm(360.0, 150.0), cm(470.0, 95.0),
  cm(180.0, 370.0), cm(300.0, 370.0), cm(420.0, 370.0),
  cm(300.0, 450.0),
]

// Presses that select a strap or tie one. Only the last of them brings up any controls.
fn any_presses(edit rng: random.Rng) -> List<Vector> {
  if rng.below(2) == 0 {
    (from, to) = [(0, 3), (1, 5)][rng.below(2)]
    return [dots[from].toward(dots[to], 0.25 + rng.float() / 2.0)]
  }

  [dots[rng.below(3)], dots[3 + rng.below(4)]]
}

// A mouse's click goes to whatever was pressed, so it shows what the picture alone would do.
test "at any size, taps on the picture leave the page just as clicks there do" {
  set_time_limit(120s)
  width = each(320, 375, 667, 844)
  var rng = random.new(width)
  (phone, desk) = (open_touch_screen(width, 800), open_tab("/", browser: "desk"))
  desk.resize(width, 1000)
  for _ in 0..10 {
    // The window ends so soon after the last press that the controls will cover its place.
    presses = any_presses(edit rng)
    last = pixel_of(phone, presses[presses.size - 1])
    phone.resize(width, last.y.to_int_clamped() + 15 + rng.below(110))
    for place in presses {
      finger.tap(phone, pixel_of(phone, place))
      mouse.tap(desk, place)
    }

    expect scrolled(phone) == 0.0 and phone.count(css(".open")) == 1
    expect phone.screen() == desk.screen()
    for tab in [phone, desk] {
      for key in ["escape", "ctrl+z"] { tab.press(key) }
    }
  }
}
