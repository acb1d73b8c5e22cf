import test_tabs { BrowserTab, css, open_tab }
import ../player { go_to_night, sleep_until_dawn, tie, use_solution }
import ../rules/guidebook
import ../rules/samples { whole_night }

with test_tabs

fn stars(tab: BrowserTab) -> Text? { tab.attribute(css(".verdict .stars"), "aria-label") }

test "the report gives the worst load on each strap and anchor" {
  tab = open_tab("/")
  tab.click("Untie everything")
  tie(tab, "bolt A", "left end")
  tie(tab, "nut C", "right end")
  tie(tab, "middle", "Snacks")
  tie(tab, "weak bolt B", "middle")
  tab.type("Slack", "60")
  tie(tab, "bolt A", "middle")
  tab.type("Slack", "60")

  // Tying strap 1 again makes the straps' numbers differ from the order that they were tied in.
  for ends in ["Bolt A to left end", "Weak bolt B to middle"] {
    tab.click(css(".ends", text: ends))
    tab.click("Untie")
  }

  tie(tab, "left end", "bolt A")
  sleep_until_dawn(tab)

  // With Ada at -85 cm and Bo at 48, the left end bears 100.3 kg. With Bo at 90, the right bears
  // 103.8 kg. A lean of 8° makes those 0.99 kN and 1.03 kN. The swinging bag adds 0.03 kN to
  // its own weight of 0.30, and to the left end's, but is still by the time that Bo rolls right.
  expect tab.texts(css(".strap-table .strap-chip")) == ["1", "2", "3", "5"]
  expect tab.texts(css(".strap-table .named"))
    == ["1 Left end to bolt A", "2 Nut C to right end", "3 Middle to Snacks", "5 Bolt A to middle"]
  expect tab.texts(css(".strap-table strong")) == ["1.03 kN", "1.03 kN", "0.33 kN", "0.00 kN"]
  expect tab.texts(css(".strap-table td")).last() == "slack"

  // The right end's worst comes after Bo's roll at 04:20, and the bag's in the gust from 23:30.
  times = tab.texts(css(".strap-table td button"))
  expect "04:20" < times[1] < "06:00" and "00:00" < times[2] < "00:50"

  // The traces share a scale that runs from 22 up to 2, so the bag's 0.29 kN is drawn at 16.3.
  for (row, start) in [(3, "M0 22L0 16.3"), (4, "M0 22L0 22.0")] {
    trace = tab.attribute(css(".strap-table tr:nth-child({row}) .trace path"), "d")
    expect trace?.starts_with(start) == true
  }

  expect tab.texts(css(".anchor-table td")) == [
    "Bolt A", "3.00 kN", "1.03 kN", "held",
    "Weak bolt B", "3.00 kN", "0.00 kN", "let go",
    "Nut C", "2.50 kN", "1.03 kN", "held",
  ]
  expect tab.is_visible("The teapot never departed") and stars(tab) == "3 of 3 stars"
}

test "a strap that never bears noticeably more than at dusk has its worst at 22:00" {
  tab = open_tab("/")
  go_to_night(tab, 5)
  use_solution(tab)
  sleep_until_dawn(tab)
  expect tab.texts(css(".strap-table :is(strong, td button)"))[..4]
    == ["0.77 kN", "22:00", "0.94 kN", "01:40"]
}

test "on every wall, a worst load is dated to dusk if it reads as it did then, or else to its peak" {
  set_time_limit(120s)
  level = each(Level.all)
  tab = open_tab("/")
  go_to_night(tab, Int(level) + 1)
  use_solution(tab)
  at_dusk = tab.texts(css(".strap-load"))
  sleep_until_dawn(tab)
  (worst, times) = (tab.texts(css(".strap-table strong")), tab.texts(css(".strap-table td button")))
  for index, peak in whole_night(level.wall(), guidebook.solution(level)).strap_peaks {
    has_risen = worst[index] != "{at_dusk[index]} kN"
    expect times[index] == if has_risen { words.clock_at(peak.frame) } else { "22:00" }
  }
}

test "the report gives the angle at which the teapot departed, and draws it" {
  tab = open_tab("/")
  tie(tab, "nut C", "right end")
  tab.type("Slack", "50")
  sleep_until_dawn(tab)

  // Stretch included, the right end hangs 60 cm low, and asin(60 / 240) is 14.5°.
  expect tab.texts(css(".teapot-news h3")) == ["The teapot departed at 15°"]
  expect tab.attribute(css(".beam"), "transform") == "rotate(15)"
  expect tab.is_visible("No tea this morning") and stars(tab) == "2 of 3 stars"
}

// The figures in these two tests were read from the simulation, and they check the report's choice.
test "the teapot's angle and time are its own, and not the sleepers' 30° at 02:35" {
  tab = open_tab("/")
  sleep_until_dawn(tab)
  expect tab.texts(css(".teapot-news h3, .teapot-news button"))
    == ["The teapot departed at 36°", "02:36"]
}

test "if the teapot stays, the report gives the worst tilt, and not the one at dawn" {
  tab = open_tab("/")
  go_to_night(tab, 3)
  use_solution(tab)
  sleep_until_dawn(tab)
  expect tab.texts(css(".teapot-news p, .tilt"))
    == ["Tilt 8°", "The platform's worst tilt was 12°."]
}

test "the report blames the luggage only if the sleepers stayed up" {
  (left, right, fallen) =
    each(("bolt A", "nut C", "Luggage"), ("weak bolt B", "weak bolt B", "The sleepers"))
  tab = open_tab("/")
  tab.click("Untie everything")
  tie(tab, left, "left end")
  tie(tab, right, "right end")
  tie(tab, "weak bolt B", "Snacks")
  sleep_until_dawn(tab)
  expect tab.has_text(css(".log"), "Farewell, Snacks")
  expect tab.is_visible("{fallen} fell, so there are no stars") and stars(tab) == "0 of 3 stars"
}

test "the report withholds a star for an anchor that ripped out, though nobody fell" {
  tab = open_tab("/")
  go_to_night(tab, 3)
  tie(tab, "nut B", "left end")
  tie(tab, "nut B", "right end")
  tie(tab, "right end", "Anvil")

  // This strap spans 391.5 cm. Cut to 361, it pulls with 20 kN × 30.47 / 361, or 1688 N.
  tie(tab, "shrub A", "weak bolt C")
  tab.type("Slack", "-30")
  sleep_until_dawn(tab)
  expect tab.texts(css(".anchor-table td"))[..4] == ["Shrub A", "0.90 kN", "1.69 kN", "ripped out"]
  expect tab.texts(css(".goals li"))
    == ["The sleepers and their luggage are still up", "An anchor was overloaded"]
  expect tab.is_visible("Alive, at least") and stars(tab) == "1 of 3 stars"
}

test "the report waits for dawn, stays for a replay, and goes with the next night" {
  tab = open_tab("/")
  sleep_until_dawn(tab)
  expect tab.is_visible("The sleepers fell, so there are no stars") and stars(tab) == "0 of 3 stars"
  tab.click("Play")
  expect tab.is_visible("An early descent")
  tab.click("Change the rig")
  tab.click("Sleep on it")
  expect not tab.is_visible("An early descent")
}
