// Moving straps' ends, compared with a plain model.
import json
import random
import ./guidebook
import ./layout
import ./rig { End, Point, Refusal, Rig, Strap }
import ./samples { any_hung_rig, sample_wall, whole_night }
import ./walls { Level }

// Whether a point is this strap's ring, or is on a strap that hangs from that, however far down.
fn is_below(rig: Rig, point: Point, number: Int) -> Bool {
  :ring(owner) = point else return false
  strap = rig.straps[owner]
  owner == number or is_below(rig, strap.from, number) or is_below(rig, strap.to, number)
}

test "a move changes just its end, unless the ends would meet or the strap hang from itself" {
  var rng = random.new(each(0..100))
  var rig = any_hung_rig(sample_wall(), edit rng)
  var expected = copy rig.straps
  for _ in 0..60 {
    (number, end, points) = (1 + rng.below(8), End.all[rng.below(2)], layout.points(rig))
    (was, point) = (expected[number], points[rng.below(points.size)])
    moved = if end == :from { Strap { ..was, from: point } } else { Strap { ..was, to: point } }
    if moved.from == moved.to {
      expect rig.move_end(number, end, point) fails Refusal.same_point
    } else if is_below(rig, point, number) {
      expect rig.move_end(number, end, point) fails Refusal.own_ring
    } else {
      rig.move_end(number, end, point)
      expected[number] = moved
    }

    expect rig.straps == expected and rig.straps.keys() == expected.keys()
    expect sample_wall().allows(json.decode<Rig>(json.encode(rig)))
  }
}

// Last Resort has rings on straps 1 and 3.
test "an end that's moved to a later strap's ring and back has exactly the same night" {
  (wall, before) = (Level.summit.wall(), guidebook.solution(:summit))
  var rig = copy before
  rig.move_end(1, :from, :ring(3))
  rig.move_end(1, :from, before.straps[1].from)
  expect whole_night(wall, rig).picture() == whole_night(wall, before).picture()
}
