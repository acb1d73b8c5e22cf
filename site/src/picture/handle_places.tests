import random
import ../rules/guidebook
import ../rules/layout
import ../rules/night { Night }
import ../rules/plan
import ../rules/samples { any_hung_rig }
import ../rules/rigged_wall { RiggedWall, any_change }
import ../rules/walls { Level }

test "with nothing in the way, the handles are on the strap" {
  (wall, rig) = (Level.slab.wall(), guidebook.first_rig(:slab))
  strap = plan.picture(wall, rig, Night(wall, rig).picture()).straps[0]

  // It runs from (160, 140) to (180, 370), which is 231 cm.
  found = places(strap, strap.route, [])
  expect (found[0] - Vector { x: 163.8, y: 183.8 }).length() < 0.1
  expect (found[1] - Vector { x: 176.2, y: 326.2 }).length() < 0.1
}

// A press within 27 cm of a dot is the dot's, and a phone shows 629 cm of the picture.
test "on any wall and rig, a handle is near its end, in view, and clear of the dots and its twin" {
  set_time_limit(120s)
  var rng = random.new(each(0..30))
  var rigged = RiggedWall.copy_of(:summit, guidebook.solution(:summit))
  for _ in 0..100 {
    rigged = rigged.after(any_change(rigged.wall, edit rng)) catch _ { continue }
  }

  wall = rigged.after(:straps(8)).wall
  rig = any_hung_rig(wall, edit rng)
  dots = layout.points(rig).map(point => layout.position(wall, rig, point))
  for strap in plan.picture(wall, rig, Night(wall, rig).picture()).straps {
    found = places(strap, dots, [])
    expect (found[0] - found[1]).length() >= 40.0
    for index, end in [strap.route[0], strap.route[strap.route.size - 1]] {
      place = found[index]
      expect (place - end).length() < 85.0 and dots.all(dot => (place - dot).length() >= 39.0)
      expect 12.0 <= place.x <= 617.0 and 12.0 <= place.y <= 588.0
    }
  }
}
