// Turns presses, moves and keys in the picture into gestures. A strap is tied by dragging from one
// point to another, or by picking one and then the other. A strap's end is moved in the same two
// ways, from its handle.
import ../rules/layout
import ../rules/limits { Area }
import ../rules/rig { Point, wall_height, wall_width }
import ../rules/rigged_wall
import ../rules/vector { Vector }
import ./gesture { Gesture, Held, StrapEnd, snap_distance }
import ./workshop

const picture = Area { left: 0, right: wall_width, top: 0, bottom: wall_height }

// A press on a handle becomes a drag once it has strayed this many centimeters.
const steady_distance = 15.0

// A finger that's lifted further than this from where it landed has swiped. Even on a small phone,
// a browser would have begun to scroll by then.
const swipe_distance = 35.0

var pointer: Vector? = none

// Only the finger that began a drag can go on with it.
var dragging_id = 0

// Where each finger that's on bare rock landed. It may yet scroll, so it acts only as it's lifted.
var rock_fingers = Map<Int, Vector>()

live is_dragging = workshop.gesture.is_drag()

// A strap that's half tied may be on a ring that has since been taken off, and an end may be that
// of a strap that's no longer selected.
live in_hand: Held? = match workshop.gesture {
  :drawing(from) => if_still_there(:new_strap(from))
  :picked(held) | :placing(held) => if_still_there(held)
  :idle | :pinching(_, _) | :carrying(_, _, _) => none
}

fn if_still_there(held: Held) -> Held? {
  is_there = match held {
    :new_strap(from) => workshop.rig.has(from)
    :end(end) => workshop.selected == end.number
  }

  if is_there { held } else { none }
}

pub live moving_end: StrapEnd? = if @in_hand is some(:end(end)) { end } else { none }

// The point that the loose piece of strap runs from.
pub live origin: Point? = match @in_hand {
  some(:new_strap(from)) => from
  some(:end(end)) => {
    route = layout.route(workshop.rig, end.number)
    route[if end.end == :from { 1 } else { route.size - 2 }]
  }
  none => none
}

// Selecting a strap again mustn't put its end back in the hand.
task let_go_of_unselected_end {
  run while workshop.gesture is :picked(:end(_)) and @in_hand is none

  workshop.set_gesture(:idle)
}

pub live target: Point? = if @origin is not none and @pointer is some(pointer) {
  point_near(pointer)
} else {
  none
}

pub live loose_end: Vector? = if @target is some(target) { position_of(target) } else { @pointer }

pub fn position_of(point: Point) -> Vector { layout.position(workshop.wall, workshop.rig, point) }

fn point_near(position: Vector) -> Point? {
  wall = workshop.wall
  rig = workshop.rig
  layout.points(rig)
    .filter(point => (layout.position(wall, rig, point) - position).length() <= snap_distance)
    .min_by(point => (layout.position(wall, rig, point) - position).length().to_int_clamped())
}

pub fn pick(point: Point) {
  if @in_hand is some(held) {
    put(held, point)
    workshop.set_gesture(:idle)
  } else {
    workshop.set_gesture(:picked(:new_strap(point)))
    @pointer = none
  }
}

pub fn pick_end(end: StrapEnd) {
  was_held = @moving_end == end
  workshop.abandon_gesture()
  if not was_held { workshop.set_gesture(:picked(:end(end))) }
  @pointer = none
}

fn put(held: Held, point: Point) {
  match held {
    :new_strap(from) => if from != point { workshop.tie(from, point) }
    :end(end) => workshop.move_end(end.number, end.end, point)
  }
}

pub fn press(point: Point, event: PointerEvent) {
  if event.button != 0 or @is_dragging { return }
  begin_drag(if @in_hand is some(held) { :placing(held) } else { :drawing(point) }, event)
}

pub fn press_end(end: StrapEnd, event: PointerEvent) {
  if event.button != 0 or @is_dragging { return }
  begin_drag(
    if @moving_end == end { :placing(:end(end)) } else { :pinching(end, Vector {}) },
    event,
  )
}

pub fn grab(point: Point, event: PointerEvent) {
  if event.button != 0 or @is_dragging { return }
  begin_drag(:carrying(point, Vector {}, picture.nearest(position_of(point))), event)
}

pub fn press_strap(number: Int) {
  workshop.abandon_gesture()
  workshop.select(number)
}

pub fn press_rock(position: Vector, event: PointerEvent) {
  if event.touch or event.pen { @rock_fingers[event.id] = position } else { escape() }
}

fn begin_drag(gesture: Gesture, event: PointerEvent) {
  workshop.set_gesture(gesture)
  @dragging_id = event.id
}

// The picture hears each press just after `press` or `grab`, and knows where on the wall it was.
pub fn pointer_down(position: Vector, id: Int) {
  if id != @dragging_id { return }
  @pointer = position
  match workshop.gesture {
    :carrying(point, _, start) =>
      workshop.set_gesture(:carrying(point, position_of(point) - position, start))
    // Where two dots' targets overlap, the one on top may not be the nearer.
    :drawing(from) => workshop.set_gesture(:drawing(point_near(position) else from))
    :pinching(end, _) => workshop.set_gesture(:pinching(end, position))
    :idle | :picked(_) | :placing(_) => {}
  }
}

pub fn pointer_move(position: Vector, id: Int) {
  if @rock_fingers.has(id) or (@is_dragging and id != @dragging_id) { return }
  @pointer = position
  if workshop.gesture is :pinching(end, start) and (position - start).length() > steady_distance {
    workshop.set_gesture(:placing(:end(end)))
  }

  :carrying(point, grip, start) = workshop.gesture else return
  workshop.drag(point, position + grip, start)
}

pub fn pointer_up(position: Vector, id: Int) {
  if @rock_fingers.swap_remove(id) is some(start) {
    if (position - start).length() <= swipe_distance { escape() }
    return
  }

  if not @is_dragging or id != @dragging_id { return }
  if workshop.gesture is :pinching(end, _) { return pick_end(end) }
  aim = (@in_hand, @target)
  is_first_press = workshop.gesture is :drawing(_)
  workshop.finish_gesture()
  (some(held), some(point)) = aim else return
  if is_first_press and held == :new_strap(point) {
    workshop.set_gesture(:picked(held))
  } else {
    put(held, point)
  }
}

// The browser has taken a pointer away, as it does to scroll. That ends only the pointer's own
// drag.
pub fn pointer_lost(id: Int) {
  @rock_fingers.swap_remove(id)
  if @is_dragging and id == @dragging_id { workshop.abandon_gesture() }
}

// Escape, or a press on bare rock, abandons whatever is held. Only a strap whose end was in the
// hand stays selected. The slider goes with the selection, so the rest of its drag changes nothing.
pub fn escape() {
  had_end = @moving_end is not none or workshop.gesture is :pinching(_, _)
  if workshop.is_sliding { workshop.abandon_drag() }
  if workshop.is_sliding or not had_end { workshop.select(none) }
  workshop.abandon_gesture()
}

pub fn nudge(point: Point, offset: Vector) {
  workshop.move(point, layout.spot_near(position_of(point) + offset))
}

// Unlike a drag, a key's step that would pass a limit is refused.
pub fn nudge_on_wall(point: Point, offset: Vector) {
  workshop.change_wall(rigged_wall.move(point, picture.nearest(position_of(point) + offset)))
}
