// Moving a ring by its grip, wherever the ring is.
import test_tabs { BoundingBox, BrowserTab, css, open_tab }
import ../player { go_to_night, lengths, scrolled, straps, tie }
import ../rules/vector { Vector }
import ./scenery
import ./stage { is_in_picture }

with test_tabs

// The rings' grips, as they're drawn. A bag's mover has a rectangle over its body.
fn grips(tab: BrowserTab) -> List<BoundingBox> {
  tab.bounding_boxes(css(".mover:not(:has(rect)) .grip circle:last-of-type"))
}

fn middle_of(tab: BrowserTab, box: BoundingBox) -> Vector {
  Vector { x: box.x + box.width / 2.0, y: box.y + scrolled(tab) + box.height / 2.0 }
}

// `pixel` is on the page, and `way` is in centimeters.
fn drag(tab: BrowserTab, pixel: Vector, way: Vector) {
  end = pixel + way * (tab.bounding_box(css(".stage")).width / scenery.width)
  tab.point_at(css("html"), pixel.x, pixel.y)
  tab.pointer_down()
  tab.point_at(css("html"), end.x, end.y)
  tab.pointer_up()
}

fn place_of(tab: BrowserTab, ring: Int) -> Text? { tab.attribute("Tie ring {ring}", "transform") }

fn tie_with_ring(tab: BrowserTab, from: Str, to: Str) {
  tie(tab, from, to)
  tab.click("Thread a ring")
}

test "a ring that's beside a dot is moved by its grip, and the dot still ties" {
  tab = open_tab("/")
  go_to_night(tab, 5)
  tie_with_ring(tab, "nut C", "middle")
  expect lengths(tab) == ["261 cm"]
  drag(tab, middle_of(tab, grips(tab)[0]), Vector { y: -100.0 })
  expect lengths(tab) == ["233 cm"]
  tab.click("Undo")
  tab.drag("Tie middle", "Tie nut C")
  expect straps(tab) == ["Nut C to middle", "Middle to nut C"]
}

test "a ring that's as far left as it goes has its grip in the picture" {
  set_time_limit(120s)
  tab = open_tab("/")
  tab.resize(each(1280, 390), 800)
  go_to_night(tab, 2)
  tie_with_ring(tab, "piton A", "piton B")
  for _ in 0..15 { tab.press_in("Tie ring 1", "left") }
  expect lengths(tab) == ["365 cm"] and is_in_picture(tab, grips(tab)[0])
  drag(tab, middle_of(tab, grips(tab)[0]), Vector { x: 135.0 })
  expect lengths(tab) == ["269 cm"]
}

test "two rings in one place each have a grip, which doesn't move the other" {
  tab = open_tab("/")
  go_to_night(tab, 7)
  for _ in 0..2 { tie_with_ring(tab, "piton A", "nut C") }
  home = place_of(tab, 1)
  (moved, other) = each((1, 2), (2, 1))
  drag(tab, middle_of(tab, grips(tab)[moved - 1]), Vector { y: 40.0 })
  expect place_of(tab, moved) != home and place_of(tab, other) == home
}
