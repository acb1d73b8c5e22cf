// What a handle and a grip both need in order to find a place.
import ../rules/vector { Vector }

// Something that a handle or a grip had better not hide.
pub data Patch { middle: Vector, half_size: Vector }

// How far a control of this radius, at this place, would reach into the patch.
pub fn Patch.depth_of(self, place: Vector, radius: F64) -> Int {
  gap = @middle - place
  depth = radius + min(@half_size.x - gap.x.abs(), @half_size.y - gap.y.abs())
  max(depth, 0.0).to_int_clamped()
}

// Places on a circle, beginning with those that are nearest to a heading in degrees.
pub fn around(middle: Vector, heading: F64, distance: F64) -> List<Vector> {
  var found = List<Vector>()
  for degrees in 0..=180 by 15 {
    for turn in [F64(degrees), -F64(degrees)] {
      found.push(middle + Vector.at_angle((heading + turn).to_radians()) * distance)
    }
  }

  found
}
