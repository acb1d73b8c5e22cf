import test_tabs { css, open_tab }
import ../player { go_to_night, lengths, sleep_until_dawn, straps, tie }

with test_tabs

test "the list gives each strap's ends and length" {
  tab = open_tab("/")
  expect straps(tab) == ["Bolt A to left end", "Weak bolt B to right end", "Middle to Snacks"]
  expect lengths(tab) == ["231 cm", "228 cm", "80 cm"]
  expect tab.texts(css(".spares")) == ["2 straps left"]
}

test "a strap's length can be changed within limits, and each change undone" {
  tab = open_tab("/")
  tab.click(css(".ends", text: "Middle to Snacks"))
  tab.click("Shorten")
  expect tab.texts(css(".open .length, .fit")) == ["79 cm", "1 cm taken in"]
  tab.type("Slack", "60")
  tab.click("Lengthen")
  expect tab.texts(css(".open .length, .fit")) == ["140 cm", "60 cm let out"]

  tab.click("Undo")
  tab.click("Undo")
  expect tab.texts(css(".open .length, .fit")) == ["80 cm", "Just reaches"]
    and tab.is_disabled("Undo")
  tab.click("Redo")
  expect tab.texts(css(".open .length")) == ["79 cm"]
}

test "untying the bag takes its weight off the anchors" {
  tab = open_tab("/")
  tab.click(css(".ends", text: "Middle to Snacks"))
  tab.click("Untie")

  // The ends bear 768 N and 801 N. The lean adds 3 N to each, and a 2° tilt moves 2 N to the right.
  expect tab.texts(css(".strap-load")) == ["0.77", "0.81"]
  tab.click("Untie everything")
  expect tab.texts(css(".spares")) == ["5 straps left"] and tab.count(css(".strap")) == 0
}

test "the hint offers a whole rig, which can be undone" {
  tab = open_tab("/")
  tab.click("Need a hint?")
  tab.click("Show me a rig that holds")
  expect straps(tab).last() == "Nut C to right end"
  tab.click("Undo")
  expect straps(tab).size == 3
}

test "a ring is threaded, tied to and removed, and takes its straps with it" {
  tab = open_tab("/")
  go_to_night(tab, 2)
  tie(tab, "piton A", "piton B")
  tab.click("Thread a ring")
  expect tab.attribute(css(".ring"), "transform") == "translate(165.0 210.0)"
  tie(tab, "ring 1", "Water")
  expect tab.is_disabled("Thread a ring")
    and tab.texts(css(".spares")) == ["2 straps and 0 rings left"]

  // Legs of 272 cm in all span 120 cm, so each leans by 26°, and bears 397 N / (2 cos 26°).
  expect tab.texts(css(".anchor-load"))[..2] == ["0.23 of 0.85 kN", "0.23 of 0.85 kN"]

  tab.press_in("Tie ring 1", "enter")
  tab.click(css(".ends", text: "Piton A to piton B"))
  tab.click("Remove the ring")
  tie(tab, "nut D", "Water")
  expect straps(tab) == ["Piton A to piton B", "Nut D to Water"]
}

test "the page warns of an anchor that's overloaded before the night begins" {
  tab = open_tab("/")
  go_to_night(tab, 2)
  tie(tab, "piton A", "middle")
  tie(tab, "nut D", "Water")
  expect tab.is_visible("That's more than piton A can hold.")
  sleep_until_dawn(tab)
  expect tab.texts(css(".anchor-table td"))[..4] == ["Piton A", "0.85 kN", "1.57 kN", "ripped out"]
}

test "an anchor that's only a little overloaded is marked too" {
  tab = open_tab("/")
  go_to_night(tab, 6)
  tie(tab, "nut A", "left end")
  tie(tab, "piton D", "right end")
  expect tab.count(css(".anchor.overloaded")) == 0

  // The cabbages weigh 294 N, and the shrub is rated for 250.
  tie(tab, "shrub B", "Cabbages")
  expect tab.is_visible("That's more than shrub B can hold.")
  expect tab.texts(css(".anchor-load.overloaded")) == ["0.30 of 0.25 kN"]
  expect tab.count(css(".anchor.overloaded")) == 1
}
