// Where the handles for a selected strap's ends go. That's on the strap, unless something is in
// the way.
import ../rules/frame { StrapState }
import ../rules/rig { End }
import ../rules/vector { Vector }
import ./placing { Patch, around }
import ./sizes { handle_clearance, handle_radius, picture_height, right_limit }
import ./straps

// `controls` has the middle of every dot and grip. The answer is in the order of `End.all`.
pub fn places(strap: StrapState, controls: [Vector], patches: [Patch]) -> List<Vector> {
  var chosen = List<Vector>()
  for end in End.all {
    route = if end == :from { strap.route } else { strap.route.reversed() }
    (dot, far_dot) = (route[0], route[route.size - 1])
    heading = straps.heading(strap, route[0], route[1], handle_clearance)
    best = candidates(dot, heading).min_by(
      place => (
        crowding(place, controls) + crowding(place, chosen),
        (place - far_dot).length() < (place - dot).length() + handle_radius,
        patches.sum(patch => patch.depth_of(place, handle_radius)),
      )
    )

    chosen.push(best else panic("every dot is in the picture"))
  }

  chosen
}

// These are in order of preference.
fn candidates(dot: Vector, heading: F64) -> List<Vector> {
  found = [2.0, 20.0, 40.0].flat_map(extra => around(dot, heading, handle_clearance + extra))
  found.filter(
    place => handle_radius <= place.x <= right_limit - handle_radius
      and handle_radius <= place.y <= picture_height - handle_radius
  )
}

fn crowding(place: Vector, controls: [Vector]) -> Int {
  controls.sum(control => max(handle_clearance - (control - place).length(), 0.0).to_int_clamped())
}
