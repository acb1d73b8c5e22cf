import test_tabs { css, open_tab }
import ../player { go_to_night }

with test_tabs

// The words' width depends on the browser's font, so this takes the whole face that they're on.
test "the Pig's grip is clear of its label" {
  tab = open_tab("/")
  go_to_night(tab, 5)
  grip = tab.bounding_box(css(".grip circle:last-of-type"))
  expect not grip.overlaps(tab.bounding_box(css(".bag rect")))
}
