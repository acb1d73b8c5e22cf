// Moving a ring by its grip, wherever the ring is.
import random
import test_tabs { BoundingBox, BrowserTab, css, open_tab }
import ../player { go_to_night, lengths, link_to, open_touch_screen, select_strap, straps, tie }
import ../pointers { Pixel, cm, finger, in_pixels, mouse, pixel_in, scroll_to }
import ../rules/guidebook
import ../rules/layout
import ../rules/rig { Rig, Spot }
import ../rules/vector { Vector }
import ../rules/wall { Wall }
import ../rules/walls { Level }
import ./figures { translation }
import ./stage { is_in_picture }

with test_tabs

// The rings' grips, as they're drawn. A bag's mover has a rectangle over its body.
fn grips(tab: BrowserTab) -> List<BoundingBox> {
  tab.bounding_boxes(css(".mover:not(:has(rect)) .grip circle:last-of-type"))
}

fn move_by_grip(tab: BrowserTab, index: Int, way: Vector) {
  start = pixel_in(tab, grips(tab)[index])
  mouse.drag(tab, start, start + in_pixels(tab, way))
}

fn place_of(tab: BrowserTab, ring: Int) -> Text? { tab.attribute("Tie ring {ring}", "transform") }

fn tie_with_ring(tab: BrowserTab, from: Str, to: Str) {
  tie(tab, from, to)
  tab.click("Thread a ring")
}

test "a ring that's beside a dot is moved by its grip, and the dot still ties" {
  tab = open_tab("/")
  go_to_night(tab, 5)
  tie_with_ring(tab, "nut C", "middle")
  expect lengths(tab) == ["261 cm"]
  move_by_grip(tab, 0, cm(0.0, -100.0))
  expect lengths(tab) == ["233 cm"]
  tab.click("Undo")
  tab.drag("Tie middle", "Tie nut C")
  expect straps(tab) == ["Nut C to middle", "Middle to nut C"]
}

test "a ring that's as far left as it goes has its grip in the picture" {
  set_time_limit(120s)
  tab = open_tab("/")
  tab.resize(each(1280, 390), 800)
  go_to_night(tab, 2)
  tie_with_ring(tab, "piton A", "piton B")
  for _ in 0..15 { tab.press_in("Tie ring 1", "left") }
  expect lengths(tab) == ["365 cm"] and is_in_picture(tab, grips(tab)[0])
  move_by_grip(tab, 0, cm(135.0, 0.0))
  expect lengths(tab) == ["269 cm"]
}

test "two rings in one place each have a grip, which doesn't move the other" {
  tab = open_tab("/")
  go_to_night(tab, 7)
  for _ in 0..2 { tie_with_ring(tab, "piton A", "nut C") }
  home = place_of(tab, 1)
  (moved, other) = each((1, 2), (2, 1))
  move_by_grip(tab, moved - 1, cm(0.0, 40.0))
  expect place_of(tab, moved) != home and place_of(tab, other) == home
}

test "a grip that's held stays with the pointer, and then goes back to the left of its ring" {
  tab = open_tab("/")
  go_to_night(tab, 2)
  tie_with_ring(tab, "piton A", "piton B")
  for _ in 0..15 { tab.press_in("Tie ring 1", "left") }
  start = pixel_in(tab, grips(tab)[0])
  end = start + Pixel { x: 480.0 }
  mouse.start_drag(tab, start, end)
  gap = pixel_in(tab, grips(tab)[0]) - end
  expect gap.x.hypot(gap.y) < 1.5
  mouse.lift(tab)
  expect grips(tab)[0].x < tab.bounding_box("Tie ring 1").x
}

// Anywhere that a link could put a ring, but mostly at an edge, or on or beside a dot.
fn any_awkward_spot(wall: Wall, rig: Rig, edit rng: random.Rng) -> Spot {
  if rng.below(3) == 0 {
    return Spot {
      x: [0, 30, 600, rng.below(601)][rng.below(4)],
      y: [0, 600, rng.below(601)][rng.below(3)],
    }
  }

  points = layout.points(rig)
  dot = layout.position(wall, rig, points[points.size - 1 - rng.below(points.size)])
  place = dot + Vector.at_angle(rng.float() * 6.3) * [0.0, 20.0, 45.0][rng.below(3)]
  Spot { x: place.x.to_int_clamped(0, 600), y: place.y.to_int_clamped(0, 600) }
}

// Last Resort has rings on straps 1 and 3.
test "wherever a ring is, any part of its grip moves that ring alone, as far as it's dragged" {
  set_time_limit(120s)
  (pointer, seed) = (each(mouse, finger), each(0..2))
  var rng = random.new(2 * seed + if pointer == finger { 1 } else { 0 })
  wall = Level.summit.wall()
  tab = if pointer == finger { open_touch_screen(390, 800) } else { open_tab("/") }
  for _ in 0..5 {
    var rig = guidebook.solution(:summit)
    for number in [1, 3] {
      rig.place_ring(number, any_awkward_spot(wall, rig, edit rng))
    }

    tab.visit(link_to(:summit, rig))
    names = straps(tab)
    for index, number in [1, 3] {
      // A selected strap adds handles, and a half-tied one widens the dots.
      select_strap(tab, 1 + rng.below(7))
      if rng.below(2) == 0 { tab.press_in("Tie middle", "enter") }
      scroll_to(tab, 0.0)
      grip = grips(tab)[index]
      expect is_in_picture(tab, grip)

      place = layout.position(wall, rig, :ring(number))
      way = Vector { x: 20.0.copysign(300.0 - place.x), y: 30.0.copysign(300.0 - place.y) }
      rim = Vector.at_angle(rng.float() * 6.3) * 0.4
      start = pixel_in(tab, grip, across: 0.5 + rim.x, down: 0.5 + rim.y)
      pointer.drag(tab, start, start + in_pixels(tab, way))
      rig.place_ring(number, Spot {
        x: (place.x + way.x).to_int_clamped(0, 600),
        y: (place.y + way.y).to_int_clamped(0, 600),
      })

      for ring in [1, 3] {
        expect place_of(tab, ring) == translation(layout.position(wall, rig, :ring(ring)))
      }

      expect straps(tab) == names
    }
  }
}
