// What the player's hand is doing in the picture. A strap is tied by dragging from one point to
// another, or by picking one and then the other.
import ../rules/layout
import ../rules/limits { Area }
import ../rules/rig { Point, wall_height, wall_width }
import ../rules/setting
import ../rules/vector { Vector }
import ./workshop

// A strap's end jumps to a point that's within this many centimeters.
pub const snap_distance = 34.0

// The press that follows a pick is `placing`, which ends as a drag does, on the nearest point.
// `grip` is from the pointer to what it's carrying. That's a ring or a bag, or on a wall that's
// being set, an anchor or the platform.
type Gesture =
  | idle
  | drawing(from: Point)
  | picked(from: Point)
  | placing(from: Point)
  | carrying(point: Point, grip: Vector)

var gesture = Gesture.idle
var pointer: Vector? = none

// Only the finger that began a drag can go on with it.
var dragging_id = 0

live is_dragging = @gesture is :drawing(_) | :placing(_) | :carrying(_, _)

// The point that a strap is being tied from. It may be a ring that has since been taken off.
pub live origin: Point? = match @gesture {
  :drawing(from) | :picked(from) | :placing(from) => if workshop.rig.has(from) {
    from
  } else {
    none
  }
  :idle | :carrying(_, _) => none
}

pub live target: Point? = if @origin is not none and @pointer is some(pointer) {
  point_near(pointer)
} else {
  none
}

pub live loose_end: Vector? = if @target is some(target) { position_of(target) } else { @pointer }

pub fn position_of(point: Point) -> Vector { layout.position(workshop.wall, workshop.rig, point) }

fn point_near(position: Vector) -> Point? {
  layout.points(workshop.rig)
    .filter(point => (position_of(point) - position).length() <= snap_distance)
    .min_by(point => (position_of(point) - position).length().to_int_clamped())
}

pub fn pick(point: Point) {
  if @origin is some(from) {
    if from != point { workshop.tie(from, point) }
    @gesture = :idle
  } else {
    @gesture = :picked(point)
    @pointer = none
  }
}

pub fn press(point: Point, event: PointerEvent) {
  if event.button != 0 or @is_dragging { return }
  begin_drag(if @origin is some(from) { :placing(from) } else { :drawing(point) }, event)
}

pub fn grab(point: Point, event: PointerEvent) {
  if event.button == 0 and not @is_dragging { begin_drag(:carrying(point, Vector {}), event) }
}

fn begin_drag(gesture: Gesture, event: PointerEvent) {
  @gesture = gesture
  @dragging_id = event.id
}

// The picture hears each press just after `press` or `grab`, and knows where on the wall it was.
pub fn touch(position: Vector, id: Int) {
  if id != @dragging_id { return }
  @pointer = position
  match @gesture {
    :carrying(point, _) => @gesture = :carrying(point, position_of(point) - position)
    // Where two dots' targets overlap, the one on top may not be the nearer.
    :drawing(from) => @gesture = :drawing(point_near(position) else from)
    :idle | :picked(_) | :placing(_) => {}
  }
}

pub fn move(position: Vector, id: Int) {
  if @is_dragging and id != @dragging_id { return }
  @pointer = position
  :carrying(point, grip) = @gesture else return
  match point {
    :ring(_) | :bag(_) => workshop.move(point, layout.spot_near(position + grip))
    :anchor(_) | :eye(_) => workshop.drag(point, position + grip)
  }
}

pub fn release(id: Int) {
  if not @is_dragging or id != @dragging_id { return }
  ends = (@origin, @target)
  is_first_press = @gesture is :drawing(_)
  @gesture = :idle
  workshop.finish_change()
  (some(from), some(to)) = ends else return
  if from != to { workshop.tie(from, to) } else if is_first_press { @gesture = :picked(from) }
}

// Drops a strap that's half tied, and puts back whatever is being carried.
pub fn cancel() {
  if @gesture is :carrying(_, _) { workshop.abandon_change() }
  @gesture = :idle
}

pub fn nudge(point: Point, offset: Vector) {
  workshop.move(point, layout.spot_near(position_of(point) + offset))
  workshop.finish_change()
}

// Unlike a drag, a key's step that would pass a limit is refused.
pub fn nudge_on_wall(point: Point, offset: Vector) {
  picture = Area { left: 0, right: wall_width, top: 0, bottom: wall_height }
  workshop.change_wall(setting.move(point, picture.nearest(position_of(point) + offset)))
}
