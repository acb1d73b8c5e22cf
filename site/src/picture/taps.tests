// On a short screen, a selected strap's controls appear over the picture, and so under the finger.
import test_tabs { BrowserTab, css }
import ../player {
  borrow_over_one_strap, go_to_night, heading, lengths, open_touch_screen, scroll_to, straps,
}

with test_tabs

// The place is in the window's pixels, with the page at its top.
fn tap_pixel(tab: BrowserTab, x: F64, y: F64) {
  tab.finger_down(css("html"), x, y)
  tab.finger_up()
}

test "a tap that selects a strap leaves its length, and the very next tap lengthens it" {
  tab = open_touch_screen(844, 390)
  tap_pixel(tab, 413.0, each(299.0, 314.0))
  expect tab.texts(css(".open .length")) == ["228 cm"] and tab.is_disabled("Undo")
  tab.tap("Lengthen")
  expect lengths(tab)[1] == "229 cm"
  tab.reload()
  expect lengths(tab)[1] == "229 cm"
}

test "a tap that selects a strap of the guidebook's doesn't cost the player their own rig" {
  tab = open_touch_screen(844, 390)
  borrow_over_one_strap(tab)
  scroll_to(tab, 0.0)
  tap_pixel(tab, 211.0, 299.0)
  expect tab.texts(css(".open .length")) == ["231 cm"] and heading(tab) == "The guidebook's rig"
  tab.reload()
  expect straps(tab) == ["Bolt A to middle"]
}

test "a strap that's tied by two taps just reaches" {
  tab = open_touch_screen(360, 520)
  go_to_night(tab, 4)
  scroll_to(tab, 0.0)
  for dot in ["Tie shrub B", "Tie Books"] { tab.tap(dot) }
  expect tab.texts(css(".open .length, .fit")) == ["405 cm", "Just reaches"]
}
