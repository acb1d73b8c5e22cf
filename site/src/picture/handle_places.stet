// Where the handles for a selected strap's ends go. That's on the strap, unless something is in
// the way.
import ../rules/frame { StrapState }
import ../rules/rig { End, wall_height }
import ../rules/vector { Vector }
import ./labels { shown_width }
import ./straps

pub const handle_radius = 12.0

// From this far, a handle is clear of the circle in which a press goes to a dot.
const room = 42.0

// Something that a handle or a grip had better not hide.
pub data Patch { middle: Vector, half_size: Vector }

// `controls` has the middle of every dot and grip. The answer is in the order of `End.all`.
pub fn places(strap: StrapState, controls: [Vector], patches: [Patch]) -> List<Vector> {
  var chosen = List<Vector>()
  for end in End.all {
    route = if end == :from { strap.route } else { strap.route.reversed() }
    (dot, far_dot) = (route[0], route[route.size - 1])
    best = candidates(dot, straps.heading(strap, route[0], route[1], room)).min_by(
      place => (
        crowding(place, controls) + crowding(place, chosen),
        (place - far_dot).length() < (place - dot).length() + handle_radius,
        patches.sum(patch => patch.depth_of(place)),
      )
    )

    chosen.push(best else panic("every dot is in the picture"))
  }

  chosen
}

// These are in order of preference.
fn candidates(dot: Vector, heading: F64) -> List<Vector> {
  found =
    [room + 2.0, room + 20.0, room + 40.0].flat_map(distance => around(dot, heading, distance))
  found.filter(
    place => handle_radius <= place.x <= shown_width - handle_radius
      and handle_radius <= place.y <= F64(wall_height) - handle_radius
  )
}

// Places on a circle, beginning with those that are nearest to a heading in degrees.
pub fn around(middle: Vector, heading: F64, distance: F64) -> List<Vector> {
  var found = List<Vector>()
  for degrees in 0..=180 by 15 {
    for turn in [F64(degrees), -F64(degrees)] {
      found.push(middle + Vector.at_angle((heading + turn).to_radians()) * distance)
    }
  }

  found
}

fn crowding(place: Vector, controls: [Vector]) -> Int {
  controls.sum(control => max(room - (control - place).length(), 0.0).to_int_clamped())
}

// How far a handle at this place would reach into the patch.
pub fn Patch.depth_of(self, place: Vector) -> Int {
  gap = @middle - place
  depth = handle_radius + min(@half_size.x - gap.x.abs(), @half_size.y - gap.y.abs())
  max(depth, 0.0).to_int_clamped()
}
