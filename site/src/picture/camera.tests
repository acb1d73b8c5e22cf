import ../rules/guidebook
import ../rules/walls { Level }

const desktop = 780.0
const phone = 629.0

test "no night on a guidebook's rig moves the view" {
  level = each(Level.all)
  expect Pullback.of(Film(level.wall(), guidebook.solution(level)), phone) is none
}

test "what has fallen isn't followed" {
  var rig = Level.slab.wall().empty_rig()
  for point in [Point.eye(:left), :eye(:right), :bag(0)] { _ = rig.tie(:anchor(1), point) }
  expect Pullback.of(Film(Level.slab.wall(), rig), desktop) is none
}

// The weak bolt goes at 02:30, which is frame 1080.
test "on Bo's own night the view is still until the bolt is about to go, and then glides back" {
  pullback = Pullback.of(Film(Level.slab.wall(), guidebook.first_rig(:slab)), desktop)
    else panic("the Snacks hang below the picture")
  expect pullback.camera_at(1040) == Camera {}
  expect pullback.camera_at(1160) == pullback.camera_at(last_frame)
  for frame in 0..last_frame {
    expect 0.0 <= pullback.camera_at(frame).zoom - pullback.camera_at(frame + 1).zoom < 0.01
  }
}

test "the view takes in the wall and any places, on whichever side they are" (
  spots: List<(i16, i16)>,
) {
  width = each(desktop, phone)
  places = spots.map(((x, y)) => Vector { x: F64(x), y: F64(y) })
  camera = framing(places, width)
  for place in places + [Vector {}, Vector { x: 600.0, y: 600.0 }] {
    drawn = place * camera.zoom + camera.shift
    expect -0.001 < drawn.x < width + 0.001 and -0.001 < drawn.y < 600.0
  }
}
