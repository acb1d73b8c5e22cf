// The wall that's being rigged, the rig so far, and every way to change them. An edit is a step,
// which is saved and can be undone, as soon as it's made. A drag changes only what's shown, until
// it's kept as a step or abandoned.
import extra/undo
import widgets/toasts
import ../rules/draft { Draft, Lender }
import ../rules/layout
import ../rules/limits { Breach }
import ../rules/my_wall { Win }
import ../rules/night { Night }
import ../rules/plan
import ../rules/rig { End, Point, Refusal, Rig, Slack, Spot, least_slack, most_slack }
import ../rules/rigged_wall { Change, RiggedWall }
import ../rules/vector { Vector }
import ../rules/venue { Venue }
import ../rules/wall { Wall }
import ../rules/walls { Level }
import ./gesture { Gesture }
import ./logbook

pub var venue = logbook.or_last_night(logbook.saved.venue())

// During a drag, this runs ahead of `finished`.
var shown = logbook.rigged_wall_at(@venue)
pub live wall = @shown.wall
pub live rig = @shown.rig

pub var selected: Int? = none

// What the player is holding. The Slack slider is apart, since a half-tied strap outlasts it.
internal var gesture = Gesture.idle
internal var is_sliding = false
pub live carried: Point? = if @gesture is :carrying(point, _, _) { point } else { none }

// While My wall's form is open, the picture's controls move the wall's parts and not the rig's.
pub var is_form_open = false

// How things stood after a step. Only My wall differs from one to the next.
data Version { wall: Wall, draft: Draft }

fn Version.of(saved: RiggedWall) -> Version {
  Version { wall: saved.wall, draft: Draft(saved.rig) }
}

fn Version.shown(self) -> RiggedWall { RiggedWall { wall: @wall, rig: @draft.shown() } }

fn Version.saved(self) -> RiggedWall { RiggedWall { wall: @wall, rig: @draft.own } }

var finished = Version.of(@shown)
pub live draft = @finished.draft

// Undo and Redo bring back each version of My wall with its own stars.
data Step { version: Version, best: Win? = none }

var history = undo.History<Step>.new()

pub live dusk = Night(@wall, @rig).picture()
pub live planned = plan.picture(@wall, @rig, @dusk)
pub live untied = layout.untied_loads(@rig)
pub live is_borrowed = @draft.lender() is not none
live is_finished = @shown == @finished.shown()
pub live can_undo = @history.can_undo()
pub live can_redo = @history.can_redo()

// Whether another tab has changed this wall or its rig.
pub live is_stale =
  not logbook.venues.has(@venue) or logbook.rigged_wall_at(@venue) != @finished.saved()

// Whatever the player does, the rig is one that can be saved, shared and opened again.
tested claim @wall.allows(@rig)

// Once the player has let go, what's on show is saved or is marked as borrowed.
tested claim @is_finished or @carried is not none or @is_sliding

// Makes one step of whatever has changed in what's shown, and saves it.
fn finish_step() {
  var next = Version { wall: @shown.wall, draft: @finished.draft }
  next.draft.change(@shown.rig)
  take_step(next)
}

fn take_step(take next: Version) {
  if next == @finished { return }
  @history.record(last_step())
  go_to(Step { version: next })
}

// Stars come between steps, and from other tabs too, so they're read only as a step is left.
fn last_step() -> Step {
  is_saved = @venue == :mine and logbook.mine.wall.plays_like(@finished.wall)
  Step { version: @finished, best: if is_saved { logbook.mine.best } else { none } }
}

fn go_to(step: Step) {
  next = step.version
  if next.saved() != @finished.saved() { logbook.note(@venue, next.wall, next.draft, step.best) }
  @shown = next.shown()
  @finished = next
  if @selected is some(number) and not @rig.straps.has(number) { @selected = none }
}

// Moves something that's being carried, which was at `start` when it was taken up.
internal fn drag(point: Point, position: Vector, start: Spot) {
  if point is :ring(_) | :bag(_) {
    spot = layout.spot_near(position, start: start)
    place(edit @shown.rig, point, spot) catch refusal { refuse(refusal) }
  } else if @rig.has(point) {
    // Another finger may have removed the anchor meanwhile.
    show_wall(@shown.dragged(point, position))
  }
}

// An arrow key on the slider is a drag that nothing holds, so it's kept at once.
pub fn slide(number: Int, slack: Slack) {
  @shown.rig.set_slack(number, slack)
  keep_drag_if_let_go()
}

pub fn set_sliding(is_sliding: Bool) {
  @is_sliding = is_sliding
  keep_drag_if_let_go()
}

// A drag can end without a release, as when a key starts another gesture.
internal fn set_gesture(gesture: Gesture) {
  @gesture = gesture
  keep_drag_if_let_go()
}

// Ends the gesture, and leaves anything that was being carried where it is.
internal fn finish_gesture() {
  @gesture = :idle
  keep_drag()
}

// Ends the gesture, and puts back anything that was being carried.
internal fn abandon_gesture() {
  if @carried is not none { abandon_drag() }
  @gesture = :idle
}

fn keep_drag_if_let_go() {
  if @carried is none and not @is_sliding { keep_drag() }
}

// Keeps a drag as far as it has got, as a step of its own. A key or another finger can replace the
// rig in the middle of one, so whatever does that calls this first.
fn keep_drag() {
  if not @is_finished { finish_step() }
}

internal fn abandon_drag() { @shown = @finished.shown() }

// No gesture outlasts a change of scene. What's carried goes back, and the slider stays as it is.
fn clear_the_hand() {
  abandon_gesture()
  keep_drag()
}

pub fn step_back() { retrace((history, step) => history.undo(edit step)) }

pub fn step_forward() { retrace((history, step) => history.redo(edit step)) }

fn retrace(move: fn(edit undo.History<Step>, edit Step) -> Bool) {
  keep_drag()
  var step = last_step()
  if move(edit @history, edit step) { go_to(step) }
}

pub fn open(venue: Venue) {
  clear_the_hand()
  @venue = venue
  @is_form_open = false
  load_saved()
  logbook.note_venue(venue)
}

// A drag isn't kept here, since saving it would erase another tab's work.
pub fn load_saved() {
  abandon_gesture()
  @venue = logbook.or_last_night(@venue)
  @shown = logbook.rigged_wall_at(@venue)
  @finished = Version.of(@shown)
  @selected = none
  @history.clear()
}

pub fn close_for_the_night() {
  clear_the_hand()
  if @is_form_open { set_form_open(false) }
}

pub fn set_form_open(is_form_open: Bool) {
  clear_the_hand()
  @is_form_open = is_form_open
  @selected = none
}

pub fn select(number: Int?) { @selected = number }

// Shows someone else's rig, which isn't saved unless the player changes it.
pub fn borrow(rig: Rig, lender: Lender) { swap_rig(draft => draft.borrow(rig, lender)) }

pub fn give_back() { swap_rig(draft => draft.give_back()) }

fn swap_rig(swap: fn(edit Draft)) {
  keep_drag()
  @selected = none
  var next = @finished
  swap(edit next.draft)
  take_step(next)
}

// Returns false, and says why, if the change is refused.
pub fn change_wall(change: Change) -> ignorable Bool {
  keep_drag()
  changed = @shown.after(change) catch breach {
    refuse_change(breach)
    return false
  }

  show_wall(changed)
  finish_step()
  true
}

pub fn refuse_change(breach: Breach) { toasts.show(breach.reason, kind: :warning) }

pub fn start_from(level: Level) {
  clear_the_hand()
  show_wall(RiggedWall.copy_of(level, logbook.saved.rig_for(level)))
  finish_step()
}

fn show_wall(changed: RiggedWall) {
  if @venue != :mine { panic("only My wall can be changed") }
  @shown = changed
  @selected = none
}

// Each edit is a step, which takes in any drag that's under way.
fn edit_rig(make_edit: fn(edit Rig) fails Refusal) {
  make_edit(edit @shown.rig) catch refusal { return refuse(refusal) }
  finish_step()
}

pub fn tie(from: Point, to: Point) { edit_rig(rig => @selected = rig.tie(from, to)) }

pub fn move_end(number: Int, end: End, point: Point) {
  edit_rig(rig => rig.move_end(number, end, point))
}

pub fn untie(number: Int) {
  @selected = none
  edit_rig(rig => rig.untie(number))
}

pub fn untie_everything() {
  empty = @wall.empty_rig()
  @selected = none
  edit_rig(rig => rig = empty)
}

pub fn lengthen(number: Int, centimeters: Int) {
  strap = @rig.straps.get(number) else return
  slack = layout.length(@wall, @rig, strap) + centimeters - layout.span(@wall, @rig, strap)
  edit_rig(rig => rig.set_slack(number, slack.clamp(least_slack, most_slack)))
}

pub fn move(point: Point, spot: Spot) { edit_rig(rig => place(edit rig, point, spot)) }

// A new ring hangs low enough to make a narrow V, or stands as high if the strap is on the
// platform.
pub fn add_ring(number: Int) {
  strap = @rig.straps.get(number) else return
  (from, to) = (layout.position(@wall, @rig, strap.from), layout.position(@wall, @rig, strap.to))
  depth = min((to.x - from.x).abs(), 150.0)
  is_bridle = strap.from is :eye(_) and strap.to is :eye(_)
  move(
    :ring(number),
    layout.spot_near(from.toward(to, 0.5) + Vector { y: if is_bridle { -depth } else { depth } }),
  )
}

pub fn remove_ring(number: Int) { edit_rig(rig => rig.remove_ring(number)) }

// The anchors and the platform are the wall's, so they stay where they are.
fn place(edit rig: Rig, point: Point, spot: Spot) {
  match point {
    :ring(number) => rig.place_ring(number, spot)
    :bag(index) => rig.place_bag(index, spot)
    :anchor(_) | :eye(_) => {}
  }
}

fn refuse(refusal: Refusal) { toasts.show(explain(refusal), kind: :warning) }

table explain(refusal: Refusal) -> Str {
  :same_point                      => "A strap needs two different points."
  :own_ring                        => "A strap can't hang from its own ring, even by way of other straps."
  :no_such_point or :no_such_strap => "That isn't part of the rig any more."
  :out_of_straps                   => "You're out of straps. Untie one to use it elsewhere."
  :out_of_rings                    => "You're out of rings."
}
