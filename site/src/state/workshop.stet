// The wall that's being rigged, the rig so far, and every way to change them.
import extra/undo
import widgets/toasts
import ../rules/draft { Draft, Lender }
import ../rules/layout
import ../rules/limits { Breach }
import ../rules/my_wall { Win }
import ../rules/night { Night }
import ../rules/plan
import ../rules/rig { End, Point, Refusal, Rig, Spot, least_slack, most_slack }
import ../rules/rigged_wall { Change, RiggedWall }
import ../rules/vector { Vector }
import ../rules/venue { Venue }
import ../rules/wall { Wall }
import ../rules/walls { Level }
import ./logbook

pub var venue = logbook.or_last_night(logbook.saved.venue())
pub var wall = logbook.rigged_wall_at(@venue).wall
pub var rig = logbook.rigged_wall_at(@venue).rig
pub var selected: Int? = none

// While My wall's form is open, the picture's controls move the wall's parts and not the rig's.
pub var is_form_open = false

// How things stood after the last finished step. They lag behind during a drag, which is one step
// to undo. The wall and the draft's own rig are the saved ones, as this tab last saw them.
pub var finished = Draft(@rig)
var finished_wall = @wall

// Only My wall differs from step to step, and its `best` goes with it.
data Step { wall: Wall, draft: Draft, best: Win? = none }

var history = undo.History<Step>.new()

pub live dusk = Night(@wall, @rig).picture()
pub live planned = plan.picture(@wall, @rig, @dusk)
pub live untied = layout.untied_loads(@rig)
pub live is_borrowed = @finished.lender() is not none
pub live is_finished = @rig == @finished.shown() and @wall == @finished_wall
pub live can_undo = @history.can_undo()
pub live can_redo = @history.can_redo()

// Whether another tab has changed this wall or its rig.
pub live is_stale = not logbook.venues.has(@venue)
  or logbook.rigged_wall_at(@venue) != RiggedWall { wall: @finished_wall, rig: @finished.own }

// Whatever the player does, the rig is one that can be saved, shared and opened again.
tested claim @wall.allows(@rig)

pub fn open(venue: Venue) {
  finish_change()
  @venue = venue
  @is_form_open = false
  load_saved()
  logbook.note_venue(venue)
}

pub fn load_saved() {
  @venue = logbook.or_last_night(@venue)
  saved = logbook.rigged_wall_at(@venue)
  @wall = saved.wall
  @rig = saved.rig
  @finished = Draft(@rig)
  @finished_wall = @wall
  @selected = none
  @history.clear()
}

// Shows someone else's rig, which isn't saved unless the player changes it.
pub fn borrow(take rig: Rig, lender: Lender) {
  finish_change()
  @selected = none
  var next = @finished
  next.borrow(rig, lender)
  take_step(next)
}

pub fn give_back() {
  finish_change()
  @selected = none
  var next = @finished
  next.give_back()
  take_step(next)
}

pub fn finish_change() {
  var next = @finished
  next.change(@rig)
  take_step(next)
}

pub fn abandon_change() {
  @wall = @finished_wall
  @rig = @finished.shown()
}

// Stars come between steps, and from other tabs too, so they're read only as a step is left.
fn last_step() -> Step {
  is_saved = @venue == :mine and logbook.mine.wall.plays_like(@finished_wall)
  Step {
    wall: @finished_wall,
    draft: @finished,
    best: if is_saved { logbook.mine.best } else { none },
  }
}

fn take_step(take next: Draft) {
  if next == @finished and @wall == @finished_wall { return }
  @history.record(last_step())
  keep(Step { wall: @wall, draft: next })
}

pub fn step_back() {
  finish_change()
  var earlier = last_step()
  if @history.undo(edit earlier) { keep(earlier) }
}

pub fn step_forward() {
  finish_change()
  var later = last_step()
  if @history.redo(edit later) { keep(later) }
}

fn keep(next: Step) {
  if next.draft.own != @finished.own or next.wall != @finished_wall {
    logbook.note(@venue, next.wall, next.draft, next.best)
  }

  @wall = next.wall
  @rig = next.draft.shown()
  @finished = next.draft
  @finished_wall = next.wall
  if @selected is some(number) and not @rig.straps.has(number) { @selected = none }
}

pub fn set_form_open(is_form_open: Bool) {
  @is_form_open = is_form_open
  @selected = none
}

// Returns false, and says why, if the change is refused.
pub fn change_wall(change: Change) -> ignorable Bool {
  finish_change()
  changed = RiggedWall { wall: @wall, rig: @rig }.after(change) catch breach {
    refuse_change(breach)
    return false
  }

  show(changed)
  finish_change()
  true
}

// This leaves the change unfinished. Another finger may have removed the anchor meanwhile.
pub fn drag(point: Point, pointer: Vector) {
  if @rig.has(point) {
    show(RiggedWall { wall: @wall, rig: @rig }.dragged(point, pointer))
  }
}

pub fn refuse_change(breach: Breach) { toasts.show(breach.reason, kind: :warning) }

pub fn start_from(level: Level) {
  finish_change()
  show(RiggedWall.copy_of(level, logbook.saved.rig_for(level)))
  finish_change()
}

fn show(rigged: RiggedWall) {
  if @venue != :mine { panic("only My wall can be changed") }
  @wall = rigged.wall
  @rig = rigged.rig
  @selected = none
}

pub fn select(number: Int?) { @selected = number }

pub fn untie_everything() {
  @rig = @wall.empty_rig()
  @selected = none
  finish_change()
}

pub fn tie(from: Point, to: Point) {
  @selected = @rig.tie(from, to) catch refusal { return refuse(refusal) }
  finish_change()
}

pub fn move_end(number: Int, end: End, point: Point) {
  @rig.move_end(number, end, point) catch refusal { return refuse(refusal) }
  finish_change()
}

pub fn untie(number: Int) {
  @rig.untie(number)
  @selected = none
  finish_change()
}

// This and `move` leave the change unfinished, since more of it may follow.
pub fn set_length(number: Int, centimeters: Int) {
  strap = @rig.straps.get(number) else return
  slack = centimeters - layout.span(@wall, @rig, strap)
  @rig.set_slack(number, slack.clamp(least_slack, most_slack))
}

pub fn move(point: Point, spot: Spot) {
  {
    match point {
      :ring(number) => @rig.place_ring(number, spot)
      :bag(index) => @rig.place_bag(index, spot)
      :anchor(_) | :eye(_) => {}
    }
  } catch refusal {
    refuse(refusal)
  }
}

// A new ring hangs low enough to make a narrow V, or stands as high if the strap is on the
// platform.
pub fn add_ring(number: Int) {
  strap = @rig.straps.get(number) else return
  (from, to) = (layout.position(@wall, @rig, strap.from), layout.position(@wall, @rig, strap.to))
  depth = min((to.x - from.x).abs(), 150.0)
  is_bridle = strap.from is :eye(_) and strap.to is :eye(_)
  move(
    :ring(number),
    layout.spot_near(from.toward(to, 0.5) + Vector { y: if is_bridle { -depth } else { depth } }),
  )
  finish_change()
}

pub fn remove_ring(number: Int) {
  @rig.remove_ring(number)
  finish_change()
}

fn refuse(refusal: Refusal) { toasts.show(explain(refusal), kind: :warning) }

table explain(refusal: Refusal) -> Str {
  :same_point                      => "A strap needs two different points."
  :own_ring                        => "A strap can't hang from its own ring, even by way of other straps."
  :no_such_point or :no_such_strap => "That isn't part of the rig any more."
  :out_of_straps                   => "You're out of straps. Untie one to use it elsewhere."
  :out_of_rings                    => "You're out of rings."
}
