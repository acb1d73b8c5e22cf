// Scrolling the page by a swipe on the picture, which fills a phone that's held sideways.
import test_tabs { BrowserTab, css }
import ../player {
  change_the_wall, go_to_my_wall, go_to_night, lengths, open_touch_screen, select_strap, start_from,
  straps, use_solution,
}
import ../pointers { Pixel, cm, finger, pixel_in, pixel_of, scroll_to, scrolled, second_finger }

with test_tabs

const nut_c = cm(470.0, 95.0)
const right_end = cm(420.0, 370.0)

// These are so many centimeters across the picture.
const bare_rock = 60.0
const sky = 720.0

// It goes from one height in the window to another, in pixels.
fn swipe(tab: BrowserTab, across: F64, from: F64, to: F64) {
  (x, top) = (pixel_of(tab, cm(across, 0.0)).x, scrolled(tab))
  finger.drag(tab, Pixel { x, y: top + from }, Pixel { x, y: top + to })
}

fn is_in_window(tab: BrowserTab, target: Str) -> Bool {
  box = tab.bounding_box(target)
  box.y >= 0.0 and box.y + box.height <= 375.0
}

test "on a phone held sideways, a drag ties, and swipes reach the button and the tabs" {
  set_time_limit(120s)
  tab = open_touch_screen(667, 375)
  scroll_to(tab, 120.0)
  finger.drag(tab, pixel_of(tab, nut_c), pixel_of(tab, right_end))
  expect lengths(tab)[3..] == ["280 cm"] and scrolled(tab) == 120.0
  tab.press("ctrl+z")

  expect not is_in_window(tab, "Sleep on it")
  for _ in 0..2 { swipe(tab, bare_rock, 250.0, 100.0) }
  expect is_in_window(tab, "Sleep on it") and not is_in_window(tab, css(".nights"))
  for _ in 0..2 { swipe(tab, sky, 50.0, 300.0) }
  expect is_in_window(tab, css(".nights"))

  finger.tap(tab, pixel_of(tab, nut_c))
  expect not is_in_window(tab, "Tie right end")
  swipe(tab, bare_rock, 300.0, 150.0)
  expect is_in_window(tab, "Tie right end")
  finger.tap(tab, pixel_of(tab, right_end))
  expect straps(tab)[3..] == ["Nut C to right end"] and lengths(tab)[3] == "280 cm"
}

test "a swipe from a strap only selects it, and one from a label scrolls and keeps it selected" {
  tab = open_touch_screen(667, 375)
  scroll_to(tab, 120.0)
  finger.drag(tab, pixel_of(tab, cm(170.0, 255.0)), pixel_of(tab, cm(170.0, 155.0)))
  expect tab.texts(css(".open .ends, .open .length")) == ["Bolt A to left end", "231 cm"]
  expect tab.is_disabled("Undo") and scrolled(tab) == 120.0
  finger.drag(tab, pixel_of(tab, cm(360.0, 103.0)), pixel_of(tab, cm(360.0, 203.0)))
  expect scrolled(tab) < 70.0 and tab.texts(css(".open .ends")) == ["Bolt A to left end"]
}

type Doing = nothing | adjusting | tying | moving_an_end | setting

fn open_while(doing: Doing) -> BrowserTab {
  tab = open_touch_screen(667, 375)
  if doing is :adjusting | :moving_an_end { select_strap(tab, 2) }
  match doing {
    :tying => tab.press_in("Tie nut C", "enter")
    :moving_an_end => tab.press_in("Move strap 2's end from weak bolt B", "enter")
    :setting => {
      go_to_my_wall(tab)
      change_the_wall(tab)
    }
    :nothing | :adjusting => {}
  }

  scroll_to(tab, 120.0)
  tab
}

fn all_that_shows(tab: BrowserTab) -> (Text, Text?) {
  is_loose = tab.count(css(".loose-strap")) > 0
  (tab.screen(), if is_loose { tab.attribute(css(".loose-strap"), "d") } else { none })
}

test "whatever the player is doing, a swipe on bare rock or the sky scrolls, and does nothing else" {
  set_time_limit(120s)
  tab = open_while(each(Doing.all))
  before = all_that_shows(tab)
  for across in [bare_rock, sky] {
    top = scrolled(tab)
    swipe(tab, across, 180.0, 100.0)
    expect scrolled(tab) > top + 50.0 and all_that_shows(tab) == before
    swipe(tab, across, 100.0, 180.0)
    expect (scrolled(tab) - top).abs() < 20.0 and all_that_shows(tab) == before

    // The page can't scroll sideways, but this is no tap.
    start = pixel_of(tab, cm(across, 200.0))
    finger.drag(tab, start, start + Pixel { x: 40.0 })
    expect all_that_shows(tab) == before
  }
}

test "a tap on bare rock or the sky, even an unsteady one, lets go of what's in hand, or else deselects" {
  set_time_limit(120s)
  (doing, across) =
    each((Doing.adjusting, sky), (Doing.tying, bare_rock), (Doing.moving_an_end, sky))
  tab = open_while(doing)
  start = pixel_of(tab, cm(across, 200.0))
  finger.drag(tab, start, start + Pixel { x: 4.0, y: 4.0 })
  expect tab.count(css(".stage [aria-pressed=true]")) == 0 and scrolled(tab) == 120.0
  expect tab.count(css(".open")) == if doing == :moving_an_end { 1 } else { 0 }
}

// Flying Pig's guidebook rig has a ring, and the biggest bag of the seven walls.
test "a drag of anything that can be dragged never scrolls, even from its edge" {
  set_time_limit(120s)
  is_form_open = each(false, true)
  tab = open_touch_screen(667, 800)
  if is_form_open {
    go_to_my_wall(tab)
    start_from(tab, "Flying Pig")
    change_the_wall(tab)
  } else {
    go_to_night(tab, 5)
    use_solution(tab)
    select_strap(tab, 1)
  }

  things = css(
    if is_form_open {
      ".grip circle:last-of-type, .platform .rider, .wall-handle circle.halo"
    } else {
      ".tie-point .dot, .end-handle circle.inked, .grip circle:last-of-type, .bag rect"
    }
  )

  scroll_to(tab, 30.0)
  for index in 0..tab.count(things) {
    start = pixel_in(tab, tab.bounding_boxes(things)[index], across: 0.96)
    finger.start_drag(tab, start, start + Pixel { y: -40.0 })
    expect (index, scrolled(tab)) == (index, 30.0)
    tab.cancel_touch()
  }
}

test "the biggest bag is carried by its very bottom, and on a wall that's being set it doesn't scroll" {
  tab = open_touch_screen(667, 800)
  go_to_my_wall(tab)
  start_from(tab, "Flying Pig")
  is_form_open = each(false, true)
  if is_form_open { change_the_wall(tab) }
  scroll_to(tab, 30.0)
  before = tab.bounding_box(css(".bag rect"))
  start = pixel_in(tab, before, down: 1.0) + Pixel { y: -3.0 }
  finger.drag(tab, start, start + Pixel { y: -40.0 })
  expect scrolled(tab) == 30.0
  expect (before.y - tab.bounding_box(css(".bag rect")).y).is_near(
    if is_form_open { 0.0 } else { 40.0 },
    1.0,
  )
}

test "while one finger ties, another that swipes on bare rock neither scrolls nor drops the strap" {
  tab = open_while(:nothing)
  rock = pixel_of(tab, cm(bare_rock, 250.0))
  finger.start_drag(tab, pixel_of(tab, nut_c), pixel_of(tab, right_end))
  second_finger.drag(tab, rock, rock + Pixel { y: -80.0 })
  finger.lift(tab)
  expect straps(tab)[3..] == ["Nut C to right end"] and scrolled(tab) == 120.0
}
