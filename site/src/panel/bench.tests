import test_tabs { css, open_tab }

with test_tabs

test "the list gives each strap's ends and length" {
  tab = open_tab("/")
  expect tab.texts(css(".ends"))
    == ["Bolt A to left end", "Weak bolt B to right end", "Middle to Snacks"]
  expect tab.texts(css(".length")) == ["231 cm", "228 cm", "80 cm"]
  expect tab.texts(css(".spares")) == ["2 straps left"]
}

test "a strap's length can be changed within limits, and each change undone" {
  tab = open_tab("/")
  tab.click(css(".ends", text: "Middle to Snacks"))
  tab.click("Shorten")
  expect tab.texts(css(".open .length, .fit")) == ["79 cm", "1 cm taken in"]
  tab.type("Slack", "60")
  tab.click("Lengthen")
  expect tab.texts(css(".open .length, .fit")) == ["140 cm", "60 cm let out"]

  tab.click("Undo")
  tab.click("Undo")
  expect tab.texts(css(".open .length, .fit")) == ["80 cm", "Just reaches"]
    and tab.is_disabled("Undo")
  tab.click("Redo")
  expect tab.texts(css(".open .length")) == ["79 cm"]
}

test "untying the bag takes its weight off the anchors" {
  tab = open_tab("/")
  tab.click(css(".ends", text: "Middle to Snacks"))
  tab.click("Untie")

  // The ends bear 768 N and 801 N. The lean adds 3 N to each, and a 2° tilt moves 2 N to the right.
  expect tab.texts(css(".strap-load")) == ["0.77", "0.81"]
  tab.click("Untie everything")
  expect tab.texts(css(".spares")) == ["5 straps left"] and tab.count(css(".strap")) == 0
}

test "the hint offers a whole rig, which can be undone" {
  tab = open_tab("/")
  tab.click("Need a hint?")
  tab.click("Show me a rig that holds")
  expect tab.texts(css(".ends")).last() == "Nut C to right end"
  tab.click("Undo")
  expect tab.count(css(".ends")) == 3
}
