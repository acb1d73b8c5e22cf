// The wall that's being rigged, the rig so far, and every way to change them.
import extra/undo
import widgets/toasts
import ../rules/draft { Draft, Lender }
import ../rules/layout
import ../rules/limits { Breach }
import ../rules/my_wall { Win }
import ../rules/night { Night }
import ../rules/plan
import ../rules/rig { End, Point, Refusal, Rig, Slack, Spot, least_slack, most_slack }
import ../rules/rigged_wall { Change, RiggedWall }
import ../rules/vector { Vector }
import ../rules/venue { Venue }
import ../rules/wall { Wall }
import ../rules/walls { Level }
import ./logbook

pub var venue = logbook.or_last_night(logbook.saved.venue())

// During a drag, this runs ahead of `finished`.
var shown = logbook.rigged_wall_at(@venue)
pub live wall = @shown.wall
pub live rig = @shown.rig

pub var selected: Int? = none

// While My wall's form is open, the picture's controls move the wall's parts and not the rig's.
pub var is_form_open = false

// How things stood after a step. Only My wall differs from one to the next.
data Version { wall: Wall, draft: Draft }

fn Version.of(saved: RiggedWall) -> Version {
  Version { wall: saved.wall, draft: Draft(saved.rig) }
}

fn Version.shown(self) -> RiggedWall { RiggedWall { wall: @wall, rig: @draft.shown() } }

fn Version.saved(self) -> RiggedWall { RiggedWall { wall: @wall, rig: @draft.own } }

var finished = Version.of(@shown)
pub live draft = @finished.draft

// Undo and Redo bring back each version of My wall with its own stars.
data Step { version: Version, best: Win? = none }

var history = undo.History<Step>.new()

pub live dusk = Night(@wall, @rig).picture()
pub live planned = plan.picture(@wall, @rig, @dusk)
pub live untied = layout.untied_loads(@rig)
pub live is_borrowed = @draft.lender() is not none
pub live is_finished = @shown == @finished.shown()
pub live can_undo = @history.can_undo()
pub live can_redo = @history.can_redo()

// Whether another tab has changed this wall or its rig.
pub live is_stale =
  not logbook.venues.has(@venue) or logbook.rigged_wall_at(@venue) != @finished.saved()

// Whatever the player does, the rig is one that can be saved, shared and opened again.
tested claim @wall.allows(@rig)

// Makes one step of whatever has changed in what's shown, and saves it.
fn finish_step() {
  var next = Version { wall: @shown.wall, draft: @finished.draft }
  next.draft.change(@shown.rig)
  take_step(next)
}

// Keeps a drag as far as it has got, as a step of its own. With no drag, it does nothing.
pub fn keep_drag() {
  if not @is_finished { finish_step() }
}

pub fn abandon_drag() { @shown = @finished.shown() }

fn take_step(take next: Version) {
  if next == @finished { return }
  @history.record(last_step())
  go_to(Step { version: next })
}

// Stars come between steps, and from other tabs too, so they're read only as a step is left.
fn last_step() -> Step {
  is_saved = @venue == :mine and logbook.mine.wall.plays_like(@finished.wall)
  Step { version: @finished, best: if is_saved { logbook.mine.best } else { none } }
}

fn go_to(step: Step) {
  next = step.version
  if next.saved() != @finished.saved() { logbook.note(@venue, next.wall, next.draft, step.best) }
  @shown = next.shown()
  @finished = next
  if @selected is some(number) and not @rig.straps.has(number) { @selected = none }
}

pub fn step_back() { retrace((history, step) => history.undo(edit step)) }

pub fn step_forward() { retrace((history, step) => history.redo(edit step)) }

fn retrace(move: fn(edit undo.History<Step>, edit Step) -> Bool) {
  keep_drag()
  var step = last_step()
  if move(edit @history, edit step) { go_to(step) }
}

pub fn open(venue: Venue) {
  keep_drag()
  @venue = venue
  @is_form_open = false
  load_saved()
  logbook.note_venue(venue)
}

pub fn load_saved() {
  @venue = logbook.or_last_night(@venue)
  @shown = logbook.rigged_wall_at(@venue)
  @finished = Version.of(@shown)
  @selected = none
  @history.clear()
}

pub fn set_form_open(is_form_open: Bool) {
  @is_form_open = is_form_open
  @selected = none
}

pub fn select(number: Int?) { @selected = number }

// Shows someone else's rig, which isn't saved unless the player changes it.
pub fn borrow(rig: Rig, lender: Lender) { swap_rig(draft => draft.borrow(rig, lender)) }

pub fn give_back() { swap_rig(draft => draft.give_back()) }

fn swap_rig(swap: fn(edit Draft)) {
  keep_drag()
  @selected = none
  var next = @finished
  swap(edit next.draft)
  take_step(next)
}

// Returns false, and says why, if the change is refused.
pub fn change_wall(change: Change) -> ignorable Bool {
  keep_drag()
  changed = @shown.after(change) catch breach {
    refuse_change(breach)
    return false
  }

  show_wall(changed)
  finish_step()
  true
}

pub fn refuse_change(breach: Breach) { toasts.show(breach.reason, kind: :warning) }

pub fn start_from(level: Level) {
  keep_drag()
  show_wall(RiggedWall.copy_of(level, logbook.saved.rig_for(level)))
  finish_step()
}

fn show_wall(changed: RiggedWall) {
  if @venue != :mine { panic("only My wall can be changed") }
  @shown = changed
  @selected = none
}

// Each edit is a step, which takes in any drag that's under way.
fn edit_rig(make_edit: fn(edit Rig) fails Refusal) {
  make_edit(edit @shown.rig) catch refusal { return refuse(refusal) }
  finish_step()
}

pub fn tie(from: Point, to: Point) { edit_rig(rig => @selected = rig.tie(from, to)) }

pub fn move_end(number: Int, end: End, point: Point) {
  edit_rig(rig => rig.move_end(number, end, point))
}

pub fn untie(number: Int) {
  @selected = none
  edit_rig(rig => rig.untie(number))
}

pub fn untie_everything() {
  empty = @wall.empty_rig()
  @selected = none
  edit_rig(rig => rig = empty)
}

pub fn lengthen(number: Int, centimeters: Int) {
  strap = @rig.straps.get(number) else return
  slack = layout.length(@wall, @rig, strap) + centimeters - layout.span(@wall, @rig, strap)
  edit_rig(rig => rig.set_slack(number, slack.clamp(least_slack, most_slack)))
}

pub fn move(point: Point, spot: Spot) { edit_rig(rig => place(edit rig, point, spot)) }

// A new ring hangs low enough to make a narrow V, or stands as high if the strap is on the
// platform.
pub fn add_ring(number: Int) {
  strap = @rig.straps.get(number) else return
  (from, to) = (layout.position(@wall, @rig, strap.from), layout.position(@wall, @rig, strap.to))
  depth = min((to.x - from.x).abs(), 150.0)
  is_bridle = strap.from is :eye(_) and strap.to is :eye(_)
  move(
    :ring(number),
    layout.spot_near(from.toward(to, 0.5) + Vector { y: if is_bridle { -depth } else { depth } }),
  )
}

pub fn remove_ring(number: Int) { edit_rig(rig => rig.remove_ring(number)) }

// A drag changes only what's shown, until it's kept or abandoned. `start` is where it began.
pub fn drag(point: Point, position: Vector, start: Spot) {
  if point is :ring(_) | :bag(_) {
    spot = layout.spot_near(position, start: start)
    place(edit @shown.rig, point, spot) catch refusal { refuse(refusal) }
  } else if @rig.has(point) {
    // Another finger may have removed the anchor meanwhile.
    show_wall(@shown.dragged(point, position))
  }
}

pub fn slide(number: Int, slack: Slack) { @shown.rig.set_slack(number, slack) }

// The anchors and the platform are the wall's, so they stay where they are.
fn place(edit rig: Rig, point: Point, spot: Spot) {
  match point {
    :ring(number) => rig.place_ring(number, spot)
    :bag(index) => rig.place_bag(index, spot)
    :anchor(_) | :eye(_) => {}
  }
}

fn refuse(refusal: Refusal) { toasts.show(explain(refusal), kind: :warning) }

table explain(refusal: Refusal) -> Str {
  :same_point                      => "A strap needs two different points."
  :own_ring                        => "A strap can't hang from its own ring, even by way of other straps."
  :no_such_point or :no_such_strap => "That isn't part of the rig any more."
  :out_of_straps                   => "You're out of straps. Untie one to use it elsewhere."
  :out_of_rings                    => "You're out of rings."
}
