import random
import ../rules/layout
import ../rules/rig { Spot }

test "with nothing in the way, a grip is just to the left of its ring" {
  ring = Vector { x: 172.0, y: 255.0 }
  expect (places([ring], [ring], [])[0] - Vector { x: 125.0, y: 255.0 }).length() < 0.1
}

// A wall has at most seven anchors, three eyes, and three bags with a dot and a grip each. A press
// within 34 cm of a dot can be the dot's.
test "though everything else is put in their way, three rings' grips are in view and clear" {
  var rng = random.new(each(0..100))
  ring = layout.vector_of(Spot {
    x: [0, 600, rng.below(601)][rng.below(3)],
    y: [0, 600, rng.below(601)][rng.below(3)],
  })

  var controls: List<Vector> = [ring]
  for _ in 0..=16 {
    grips = places([ring, ring, ring], controls, [])
    for index, grip in grips {
      expect 12.0 <= grip.x <= 617.0 and 12.0 <= grip.y <= 588.0
      expect (controls + grips[..index]).all(other => (other - grip).length() >= 34.0 + 12.0)
      if controls.size == 1 { expect (grip - ring).length() < 140.0 }
    }

    controls.push(grips[0])
  }
}
