import test_tabs { css, open_tab }
import ../player { go_to_night }
import ../rules/walls { Level }

with test_tabs

// The words' width depends on the browser's font, so this takes the whole face that they're on.
test "the Pig's grip is clear of its label" {
  tab = open_tab("/")
  go_to_night(tab, 5)
  grip = tab.bounding_box(css(".grip circle:last-of-type"))
  expect not grip.overlaps(tab.bounding_box(css(".bag rect")))
}

test "on every wall, each bag has a grip just beside it, which covers neither name nor weight" {
  set_time_limit(120s)
  tab = open_tab("/")
  for level in Level.all {
    go_to_night(tab, Int(level) + 1)
    grips = tab.bounding_boxes(css(".grip circle:last-of-type"))
    labels = tab.bounding_boxes(css(".bag :is(rect, text)"))
    expect grips.size == level.wall().bags.size
    for index, bag in tab.bounding_boxes(css(".bag rect")) {
      grip = grips[index]
      expect not labels.any(label => label.overlaps(grip))
      expect bag.x - (grip.x + grip.width) < 5.0
    }
  }
}
