import test_tabs { css, open_tab }
import ./player { sleep_until_dawn, tie, title }

with test_tabs

test "the page opens on two sleepers and a teapot" {
  tab = open_tab("/")
  expect (tab.count(css(".stage .rider")), tab.count(css(".stage .teapot"))) == (2, 1)
}

// README.md begins with these two nights.
test "Night 1 is lost as it's rigged, and won with a strap from nut C" {
  tab = open_tab("/")
  sleep_until_dawn(tab)
  expect title(tab) == "An early descent" and tab.count(css(".verdict .earned")) == 0
  expect tab.is_visible("The teapot departed at 36°")
  expect tab.texts(css(".strap-table strong")) == ["2.18 kN", "0.96 kN", "1.41 kN"]

  tab.click("Change the rig")
  tie(tab, "nut C", "right end")
  sleep_until_dawn(tab)
  expect title(tab) == "Slept like logs" and tab.count(css(".verdict .earned")) == 3
  expect tab.is_visible("The teapot never departed")
  expect tab.texts(css(".strap-table strong")) == ["1.12 kN", "0.62 kN", "0.33 kN", "1.03 kN"]
}

test "the picture shows where the straps run, and what they and their anchors will bear" {
  tab = open_tab("/")
  expect tab.attribute(css(".strap[data-number='1'] .webbing"), "d") == "M160.0 140.0L180.0 370.0"

  // The ends bear 916 N and 948 N, on straps that lean by 5°. The bag weighs 294 N.
  expect tab.texts(css(".strap-load")) == ["0.92", "0.96", "0.30"]
  expect tab.texts(css(".anchor-load")) == ["0.92 of 3.00 kN", "0.96 of 3.00 kN", "0.00 of 2.50 kN"]
}

test "the help opens and closes" {
  tab = open_tab("/")
  tab.click("Help")
  expect tab.is_visible("Straps pull but never push, and a slack one carries nothing.")
  expect tab.has_text(css(".help"), "drag the handle to another white dot")
  expect tab.has_text(css(".help"), "A rig that you tied or changed earns stars")
  expect tab.has_text(css(".help"), "a swaying platform can lose it at less")
  expect tab.is_visible("Setting a wall") and tab.has_text(css(".help"), "dares a friend")
  tab.click("Got it")
  expect not tab.is_visible("Got it")
}

test "nothing that's pressed at random makes the page panic" {
  set_time_limit(120s)
  open_tab("/").run_random_steps(80)
}

test "on a phone, the selected strap's slider is in view, and the report fits" {
  tab = open_tab("/")
  tab.resize(360, 740)
  tie(tab, "nut C", "right end")
  expect tab.bounding_box("Slack").y < 700.0
  sleep_until_dawn(tab)
  expect not tab.overflows_horizontally(css("html"))
}
