// How far the view pulls back during a night, so that all that still hangs at dawn can be seen.
import ../rules/film { Film }
import ../rules/frame { Frame }
import ../rules/layout
import ../rules/night { Night, last_frame }
import ../rules/rig { Point, wall_width }
import ../rules/vector { Vector }
import ../rules/wall { Wall }
import ./figures
import ./sizes { picture_height }

const cliff_edge = F64(wall_width)

// A view that's pulled back leaves this much room round the camp, and more below for the clock.
const margin = 15.0
const clock_height = 60.0

const frames_to_pull_back = 45.0

// A place on the wall is drawn at `place * zoom + shift`.
pub data Camera { zoom: F64 = 1.0, shift: Vector = Vector {} }

pub fn Camera.transform(self) -> Text { "{figures.translation(@shift)} scale({@zoom.to_fixed(4)})" }

// How far down the wall the picture's bottom edge is.
pub fn Camera.bottom(self) -> F64 { (picture_height - @shift.y) / @zoom }

// The camera at dawn, which is in place by the frame when the camp would first be out of sight.
pub data Pullback { camera: Camera, by_frame: Int }

// Returns none for a night that ends in view. `width` is how much of the picture's width is shown.
pub fn Pullback.of(film: Film, width: F64) -> Pullback? {
  (wall, hanging) = (film.morning.wall, hanging_at_dawn(film.morning))
  at_dawn = corners(wall, hanging, film.frames[last_frame])
  if fits(at_dawn, width) { return none }
  by_frame = film.frames.find_where(frame => not fits(corners(wall, hanging, frame), width))
    else panic("the last frame doesn't fit")
  Pullback { camera: framing(at_dawn, width), by_frame }
}

pub fn Pullback.camera_at(self, frame: Int) -> Camera {
  progress = (1.0 + F64(frame - @by_frame) / frames_to_pull_back).clamp(0.0, 1.0)
  eased = progress * progress * (3.0 - 2.0 * progress)
  Camera { zoom: 1.0 + (@camera.zoom - 1.0) * eased, shift: @camera.shift * eased }
}

fn hanging_at_dawn(morning: Night) -> Set<Point> {
  holds = morning.camp.holds
  anchors = List.filled_by(holds.size, index => index)
  layout.hanging_from(morning.rig, anchors.filter(index => holds[index].is_holding()))
}

fn corners(wall: Wall, hanging: Set<Point>, frame: Frame) -> List<Vector> {
  var found = List<Vector>()
  if hanging.has(:eye(:middle)) {
    found.append(figures.platform_corners(frame.platform, frame.poses))
  }

  for index, placed in frame.bags {
    if hanging.has(:bag(index)) { found.append(figures.bag_corners(placed, wall.bags[index])) }
  }

  found
}

fn fits(places: [Vector], width: F64) -> Bool {
  places.all(place => 0.0 <= place.x <= width and 0.0 <= place.y <= picture_height)
}

// Takes in these places and the whole wall. The cliff's edge stays where it is, if there's room.
fn framing(places: [Vector], width: F64) -> Camera {
  var left = 0.0, top = 0.0, right = cliff_edge, bottom = picture_height
  for place in places {
    left = min(left, place.x - margin)
    top = min(top, place.y - margin)
    right = max(right, place.x + margin)
    bottom = max(bottom, place.y)
  }

  zoom = min(width / (right - left), (picture_height - clock_height) / (bottom - top))
  x = min(max(cliff_edge * (1.0 - zoom), -left * zoom), width - right * zoom)
  Camera { zoom, shift: Vector { x, y: -top * zoom } }
}
