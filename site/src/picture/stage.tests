import random
import test_tabs { BoundingBox, BrowserTab, css, open_tab }
import ../player { link_to, sleep_until_dawn, tie }
import ../rules/rig { Spot }
import ../rules/samples { any_hung_rig, whole_night }
import ../rules/walls { Level }

with test_tabs

// On the first wall the two anchors are 40 cm closer together than the platform's ends. So it
// settles 40 cm to the left, with each strap leaning out by 5°, and stretched by about 11 cm.
test "an anchor's gauge fills by its share of the rating, and its arrow follows its strap" {
  tab = open_tab("/")
  bolt = ".anchor[transform='translate(160.0 140.0)']"
  expect tab.attribute(css("{bolt} .gauge"), "stroke-dasharray") == "31 100"
  expect tab.attribute(css("{bolt} .force"), "transform") == "rotate(95)"
  expect tab.count(css(".force")) == 2
}

test "the backdrop, which lies over the whole camp to take presses, hides none of it" {
  expect open_tab("/").attribute(css(".backdrop"), "fill") == "transparent"
}

test "an outline shows where the platform will settle" {
  drawn =
    open_tab("/").attribute(css(".ghost-platform"), "transform") else panic("there's no outline")
  numbers =
    drawn.replace("(", " ").replace(")", " ").words().list().filter_map(word => word.to_float())
  expect numbers[0].is_near(260.0, 1.0) and numbers[1].is_near(384.0, 1.0)
  expect numbers[2].is_near(1.8, 0.15)
}

test "a slack strap droops, and a taut one is thicker" {
  tab = open_tab("/")
  tie(tab, "nut C", "right end")
  tab.type("Slack", "60")
  (taut, slack) = (css("[data-number='1'] .webbing"), css("[data-number='4'] .webbing"))
  expect tab.attribute(slack, "d")?.contains("Q") == true
    and tab.attribute(slack, "stroke-width") == "2.5"
  expect tab.attribute(taut, "stroke-width")?.starts_with("6.3") == true
}

test "a slack strap's tag says so, and its anchor bears nothing" {
  tab = open_tab("/")
  tie(tab, "nut C", "right end")
  tab.type("Slack", "60")
  expect tab.texts(css(".strap-load")) == ["0.92", "0.96", "0.30", "slack"]
  expect tab.texts(css(".anchor-load")).last() == "0.00 of 2.50 kN"
}

// On a phone the stage is wider than the viewport that crops it.
pub fn is_in_picture(tab: BrowserTab, box: BoundingBox) -> Bool {
  [".stage", ".viewport"]
    .map(name => tab.bounding_box(css(name)))
    .all(
      picture => picture.x <= box.x
        and box.x + box.width <= picture.x + picture.width
        and picture.y <= box.y
        and box.y + box.height <= picture.y + picture.height
    )
}

test "Bo's own night ends with the platform and the Snacks in the picture" {
  tab = open_tab("/")
  tab.resize(each(1280, 390), 800)
  sleep_until_dawn(tab)
  for name in [".platform", ".bag"] { expect is_in_picture(tab, tab.bounding_box(css(name))) }
}

// The bolt goes at frame 1080, and strap 2 then falls out of the picture while the view pulls back.
test "on Bo's own night, a load tag is whole or isn't shown" {
  set_time_limit(120s)
  tab = open_tab("/")
  tab.resize(each(1280, 390), 800)
  sleep_until_dawn(tab)
  expect tab.texts(css(".strap-load")) == ["0.50", "0.30"]
  for frame in [1920, 1100, 1110, 1120, 1130, 1140, 1160, 1200, 1300] {
    tab.type("Time of night", "{frame}")
    expect tab.bounding_boxes(css(".strap-tag")).all(tag => is_in_picture(tab, tag))
  }

  tab.type("Time of night", "1000")
  expect tab.count(css(".strap-tag")) == 3
}

// This was found among random rigs. It leaves the platform sticking out over the sky.
test "a night that fits on a desktop keeps its view there, and is pulled back on a phone" {
  var rig = Level.embrace.wall().empty_rig()
  rig.place_bag(0, Spot { x: 464, y: 281 })
  _ = rig.tie(:anchor(2), :anchor(0))
  rig.set_slack(rig.tie(:bag(0), :anchor(1)), 57)
  _ = rig.tie(:eye(:middle), :anchor(3))
  rig.set_slack(rig.tie(:anchor(2), :eye(:right)), 57)
  tab = open_tab(link_to(:embrace, rig))
  sleep_until_dawn(tab)
  expect tab.attribute(css(".camera"), "transform") == "translate(0.0 0.0) scale(1.0000)"
  tab.resize(390, 800)
  expect is_in_picture(tab, tab.bounding_box(css(".platform")))
}

test "whatever the rig, all that still hangs at dawn is in the picture, on a desktop and a phone" {
  set_time_limit(120s)
  level = each(Level.all)
  var rng = random.new(Int(level))
  tab = open_tab("/")
  for _ in 0..3 {
    rig = any_hung_rig(level.wall(), edit rng)
    morning = whole_night(level.wall(), rig)
    tab.visit(link_to(level, rig))
    sleep_until_dawn(tab)
    for width in [1280, 390] {
      tab.resize(width, 800)

      // A platform that has been falling for even an hour is over 40 m down.
      expect morning.camp.platform().center.y > 40.0
        or is_in_picture(tab, tab.bounding_box(css(".platform")))
      for index, bag in tab.bounding_boxes(css(".bag")) {
        expect morning.lost_bags.has(index) or is_in_picture(tab, bag)
      }
    }
  }
}
