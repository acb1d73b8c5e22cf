import test_tabs { BrowserTab, css, open_tab }
import ../player { add_event, change_the_wall, open_my_wall }

with test_tabs

// The track is at its narrowest at 941 pixels, where the panel only just fits beside it.
const widths: List<Int> = [1280, 941, 390, 320]

fn expect_readable_icons(tab: BrowserTab, count: Int) {
  for width in widths {
    tab.resize(width, 800)
    (icons, track) = (tab.bounding_boxes(css(".cues svg")), tab.bounding_box(css(".track")))
    expect icons.size == count and icons.all(icon => icon.width >= 16.0)
    for index in 1..count {
      expect icons[index].x >= icons[index - 1].x + icons[index - 1].width
    }

    // The track has a margin of 10 pixels.
    expect icons[0].x >= track.x - 10.0
    expect icons[count - 1].x + icons[count - 1].width <= track.x + track.width + 10.0
  }
}

test "two rolls at 22:10 and a gust at 22:20 cover no icon, on a desktop or a phone" {
  set_time_limit(120s)
  tab = open_my_wall()
  change_the_wall(tab)
  for who in ["Ada", "Bo"] { add_event(tab, [("Who", who), ("When", "22:10")]) }
  add_event(tab, [("What", "A gust"), ("When", "22:20")])
  expect_readable_icons(tab, 8)
}

test "ten icons are readable, with five at the first minute or the last" {
  set_time_limit(120s)
  tab = open_my_wall()
  change_the_wall(tab)
  minute = each("22:10", "05:00")
  for _ in 0..5 { add_event(tab, [("What", "A gust"), ("When", minute)]) }
  expect_readable_icons(tab, 10)
}

test "an icon that has room is over its own time" {
  tab = open_tab("/")
  (icons, track) = (tab.bounding_boxes(css(".cues svg")), tab.bounding_box(css(".cues")))
  for index, minute in [40.0, 90.0, 160.0, 270.0, 380.0] {
    middle = icons[index].x + icons[index].width / 2.0
    expect middle.is_near(track.x + track.width * minute / 480.0, 0.5)
  }
}
