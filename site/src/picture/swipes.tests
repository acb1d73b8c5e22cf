// Scrolling the page by a swipe on the picture, which fills a phone that's held sideways.
import test_tabs { BrowserTab, css }
import ../player {
  Pointer, lengths, open_touch_screen, pixel_of, scroll_to, scrolled, straps, tap_pixel,
}
import ../rules/vector { Vector }

with test_tabs

const nut_c = Vector { x: 470.0, y: 95.0 }
const right_end = Vector { x: 420.0, y: 370.0 }

// These are so many centimeters across the picture.
const bare_rock = 60.0
const sky = 720.0

fn drag(tab: BrowserTab, from: Vector, to: Vector) {
  Pointer.finger.press(tab, from)
  Pointer.finger.move(tab, to)
  Pointer.finger.lift(tab)
}

// It goes from one height in the window to another, in pixels.
fn swipe(tab: BrowserTab, across: F64, from: F64, to: F64) {
  (x, top) = (pixel_of(tab, Vector { x: across }).x, scrolled(tab))
  drag(tab, Vector { x, y: top + from }, Vector { x, y: top + to })
}

fn is_in_window(tab: BrowserTab, target: Str) -> Bool {
  box = tab.bounding_box(target)
  box.y >= 0.0 and box.y + box.height <= 375.0
}

test "on a phone held sideways, a drag ties, and swipes reach the button and the tabs" {
  set_time_limit(120s)
  tab = open_touch_screen(667, 375)
  scroll_to(tab, 120.0)
  drag(tab, pixel_of(tab, nut_c), pixel_of(tab, right_end))
  expect lengths(tab)[3..] == ["280 cm"] and scrolled(tab) == 120.0
  tab.press("ctrl+z")

  expect not is_in_window(tab, "Sleep on it")
  for _ in 0..2 { swipe(tab, bare_rock, 250.0, 100.0) }
  expect is_in_window(tab, "Sleep on it") and not is_in_window(tab, css(".nights"))
  for _ in 0..2 { swipe(tab, sky, 50.0, 300.0) }
  expect is_in_window(tab, css(".nights"))

  tap_pixel(tab, pixel_of(tab, nut_c))
  expect not is_in_window(tab, "Tie right end")
  swipe(tab, bare_rock, 300.0, 150.0)
  expect is_in_window(tab, "Tie right end")
  tap_pixel(tab, pixel_of(tab, right_end))
  expect straps(tab)[3..] == ["Nut C to right end"] and lengths(tab)[3] == "280 cm"
}
