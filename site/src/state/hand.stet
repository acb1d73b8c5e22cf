// What the player's hand is doing in the picture. A strap is tied by dragging from one point to
// another, or by picking one and then the other. A strap's end is moved in the same two ways, from
// its handle.
import ../rules/layout
import ../rules/limits { Area }
import ../rules/rig { End, Point, Spot, wall_height, wall_width }
import ../rules/rigged_wall
import ../rules/vector { Vector }
import ./workshop

const picture = Area { left: 0, right: wall_width, top: 0, bottom: wall_height }

// A strap's end jumps to a point that's within this many centimeters.
pub const snap_distance = 34.0

// A press on a handle becomes a drag once it has strayed this many centimeters.
const steady_distance = 15.0

// A finger that's lifted further than this from where it landed has swiped. Even on a small phone,
// a browser would have begun to scroll by then.
const swipe_distance = 35.0

pub data StrapEnd { number: Int, end: End }

type Held = new_strap(from: Point) | end(StrapEnd)

// The press that follows a pick is `placing`, which ends as a drag does, on the nearest point.
// A press on a handle is `pinching`, until it's let go as a pick or strays into `placing`.
// `grip` is from the pointer to what it's carrying. That's a ring or a bag, or on a wall that's
// being set, an anchor or the platform.
type Gesture =
  | idle
  | drawing(from: Point)
  | pinching(end: StrapEnd, start: Vector)
  | picked(Held)
  | placing(Held)
  | carrying(point: Point, grip: Vector, start: Spot)

var gesture = Gesture.idle
var pointer: Vector? = none

// Only the finger that began a drag can go on with it.
var dragging_id = 0

// Where each finger that's on bare rock landed. It may yet scroll, so it acts only as it's lifted.
var rock_fingers = Map<Int, Vector>()

live is_dragging = @gesture is :drawing(_) | :pinching(_, _) | :placing(_) | :carrying(_, _, _)

// Whether the Slack slider is held. That isn't a gesture, since a half-tied strap outlasts it.
var is_sliding = false

// Once the player has let go, what's on show is saved or is marked as borrowed.
tested claim workshop.is_finished or @carried is not none or @is_sliding

// This goes by what's held, since a drag can end without a release, as when a key takes over.
task finish_what_a_drag_left {
  run while not workshop.is_finished and @carried is none and not @is_sliding

  workshop.keep_drag()
}

// A strap that's half tied may be on a ring that has since been taken off, and an end may be that
// of a strap that's no longer selected.
live in_hand: Held? = match @gesture {
  :drawing(from) => if_still_there(:new_strap(from))
  :picked(held) | :placing(held) => if_still_there(held)
  :idle | :pinching(_, _) | :carrying(_, _, _) => none
}

fn if_still_there(held: Held) -> Held? {
  is_there = match held {
    :new_strap(from) => workshop.rig.has(from)
    :end(end) => workshop.selected == end.number
  }

  if is_there { held } else { none }
}

pub live carried: Point? = if @gesture is :carrying(point, _, _) { point } else { none }
pub live moving_end: StrapEnd? = if @in_hand is some(:end(end)) { end } else { none }

// The point that the loose piece of strap runs from.
pub live origin: Point? = match @in_hand {
  some(:new_strap(from)) => from
  some(:end(end)) => {
    route = layout.route(workshop.rig, end.number)
    route[if end.end == :from { 1 } else { route.size - 2 }]
  }
  none => none
}

// Selecting a strap again mustn't put its end back in the hand.
task let_go_of_unselected_end {
  run while @gesture is :picked(:end(_)) and @in_hand is none

  @gesture = :idle
}

pub live target: Point? = if @origin is not none and @pointer is some(pointer) {
  point_near(pointer)
} else {
  none
}

pub live loose_end: Vector? = if @target is some(target) { position_of(target) } else { @pointer }

pub fn position_of(point: Point) -> Vector { layout.position(workshop.wall, workshop.rig, point) }

fn point_near(position: Vector) -> Point? {
  layout.points(workshop.rig)
    .filter(point => (position_of(point) - position).length() <= snap_distance)
    .min_by(point => (position_of(point) - position).length().to_int_clamped())
}

pub fn pick(point: Point) {
  if @in_hand is some(held) {
    put(held, point)
    @gesture = :idle
  } else {
    @gesture = :picked(:new_strap(point))
    @pointer = none
  }
}

pub fn pick_end(end: StrapEnd) {
  was_held = @moving_end == end
  cancel()
  if not was_held { @gesture = :picked(:end(end)) }
  @pointer = none
}

fn put(held: Held, point: Point) {
  match held {
    :new_strap(from) => if from != point { workshop.tie(from, point) }
    :end(end) => workshop.move_end(end.number, end.end, point)
  }
}

pub fn press(point: Point, event: PointerEvent) {
  if event.button != 0 or @is_dragging { return }
  begin_drag(if @in_hand is some(held) { :placing(held) } else { :drawing(point) }, event)
}

pub fn press_end(end: StrapEnd, event: PointerEvent) {
  if event.button != 0 or @is_dragging { return }
  begin_drag(
    if @moving_end == end { :placing(:end(end)) } else { :pinching(end, Vector {}) },
    event,
  )
}

pub fn grab(point: Point, event: PointerEvent) {
  if event.button != 0 or @is_dragging { return }
  begin_drag(:carrying(point, Vector {}, picture.nearest(position_of(point))), event)
}

pub fn press_rock(position: Vector, event: PointerEvent) {
  if event.touch or event.pen { @rock_fingers[event.id] = position } else { drop() }
}

pub fn set_sliding(is_sliding: Bool) { @is_sliding = is_sliding }

fn begin_drag(gesture: Gesture, event: PointerEvent) {
  @gesture = gesture
  @dragging_id = event.id
}

// The picture hears each press just after `press` or `grab`, and knows where on the wall it was.
pub fn touch(position: Vector, id: Int) {
  if id != @dragging_id { return }
  @pointer = position
  match @gesture {
    :carrying(point, _, start) => @gesture = :carrying(point, position_of(point) - position, start)
    // Where two dots' targets overlap, the one on top may not be the nearer.
    :drawing(from) => @gesture = :drawing(point_near(position) else from)
    :pinching(end, _) => @gesture = :pinching(end, position)
    :idle | :picked(_) | :placing(_) => {}
  }
}

pub fn move(position: Vector, id: Int) {
  if @rock_fingers.has(id) or (@is_dragging and id != @dragging_id) { return }
  @pointer = position
  if @gesture is :pinching(end, start) and (position - start).length() > steady_distance {
    @gesture = :placing(:end(end))
  }

  :carrying(point, grip, start) = @gesture else return
  workshop.drag(point, position + grip, start)
}

pub fn release(position: Vector, id: Int) {
  if @rock_fingers.swap_remove(id) is some(start) {
    if (position - start).length() <= swipe_distance { drop() }
    return
  }

  if not @is_dragging or id != @dragging_id { return }
  if @gesture is :pinching(end, _) { return pick_end(end) }
  aim = (@in_hand, @target)
  is_first_press = @gesture is :drawing(_)
  @gesture = :idle
  workshop.keep_drag()
  (some(held), some(point)) = aim else return
  if is_first_press and held == :new_strap(point) {
    @gesture = :picked(held)
  } else {
    put(held, point)
  }
}

// The browser has taken a pointer away, as it does to scroll. That ends only the pointer's own
// drag.
pub fn interrupt(id: Int) {
  @rock_fingers.swap_remove(id)
  if @is_dragging and id == @dragging_id { cancel() }
}

// Drops a strap that's half tied or an end that's being moved, and puts back whatever is being
// carried.
pub fn cancel() {
  if @carried is not none { workshop.abandon_drag() }
  @gesture = :idle
}

// This is Escape, or a press on bare rock. Only a strap whose end was in the hand stays selected.
// The slider goes with the selection, so the rest of a drag of it changes nothing.
pub fn drop() {
  had_end = @moving_end is not none or @gesture is :pinching(_, _)
  if @is_sliding { workshop.abandon_drag() }
  if @is_sliding or not had_end { workshop.select(none) }
  cancel()
}

pub fn nudge(point: Point, offset: Vector) {
  workshop.move(point, layout.spot_near(position_of(point) + offset))
}

// Unlike a drag, a key's step that would pass a limit is refused.
pub fn nudge_on_wall(point: Point, offset: Vector) {
  workshop.change_wall(rigged_wall.move(point, picture.nearest(position_of(point) + offset)))
}
