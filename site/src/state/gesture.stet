// What a pointer or the keyboard can be part of the way through, in the picture.
import ../rules/rig { End, Point, Spot }
import ../rules/vector { Vector }

// A strap's end jumps to a point that's within this many centimeters.
pub const snap_distance = 34.0

pub data StrapEnd { number: Int, end: End }

pub type Held = new_strap(from: Point) | end(StrapEnd)

// The press that follows a pick is `placing`, which ends as a drag does, on the nearest point.
// A press on a handle is `pinching`, until it's let go as a pick or strays into `placing`.
// `grip` is from the pointer to what it's carrying. That's a ring or a bag, or on a wall that's
// being set, an anchor or the platform.
pub type Gesture =
  | idle
  | drawing(from: Point)
  | pinching(end: StrapEnd, start: Vector)
  | picked(Held)
  | placing(Held)
  | carrying(point: Point, grip: Vector, start: Spot)

pub fn Gesture.is_drag(self) -> Bool { self is not :idle | :picked(_) }
