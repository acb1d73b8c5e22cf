// Where the grips go. A ring's is just to its left, unless something is in the way.
import ../rules/vector { Vector }
import ../rules/wall { Bag }
import ./figures { half_width }
import ./placing { Patch, around }
import ./sizes { grip_clearance, grip_radius }

// A bag's grip stands just clear of its side, so that it hides none of the label.
pub fn offset_on(bag: Bag) -> Vector {
  Vector { x: -(half_width(bag) + grip_radius + 1.0), y: 68.0 }
}

// `controls` has the middle of every dot, and of the bags' grips. The answer is in the order of
// `rings`.
pub fn places(rings: [Vector], controls: [Vector], patches: [Patch]) -> List<Vector> {
  var taken: List<Vector> = controls
  for ring in rings { taken.push(nearest_free_place(ring, taken, patches)) }
  taken[controls.size..]
}

fn nearest_free_place(ring: Vector, controls: [Vector], patches: [Patch]) -> Vector {
  for step in 0..50 {
    best = around(ring, 180.0, grip_clearance + 1.0 + 15.0 * F64(step))
      .filter(
        place => place == in_picture(place)
          and controls.all(control => (control - place).length() >= grip_clearance)
      )
      .min_by(place => patches.sum(patch => patch.depth_of(place, grip_radius)))
    if best is some(place) { return place }
  }

  panic("a wall has too few dots and grips to fill the picture")
}

// This keeps clear of the picture's round corners, of the sky that a phone crops, and of the
// caption.
pub fn in_picture(place: Vector) -> Vector {
  Vector { x: place.x.clamp(20.0, 550.0), y: place.y.clamp(20.0, 580.0) }
}
