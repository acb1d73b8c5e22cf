// The wall that's being rigged, the rig so far, and every way to change it.
import extra/undo
import widgets/toasts
import ../rules/draft { Draft, Lender }
import ../rules/layout
import ../rules/night { Night }
import ../rules/plan
import ../rules/rig { Point, Refusal, Rig, Spot, least_slack, most_slack }
import ../rules/vector { Vector }
import ../rules/walls { Level }
import ./logbook

pub var level = logbook.saved.level
pub var rig = logbook.saved.rig_for(@level)
pub var selected: Int? = none

// How things stood after the last finished step. It lags behind during a drag, which is one step to
// undo. Its own rig is the wall's saved one, as this tab last saw it.
pub var finished = Draft(@rig)

var history = undo.History<Draft>.new()

pub live wall = @level.wall()
pub live dusk = Night(@wall, @rig).picture()
pub live planned = plan.picture(@wall, @rig, @dusk)
pub live untied = layout.untied_loads(@rig)
pub live is_borrowed = @finished.lender() is not none
pub live can_undo = @history.can_undo()
pub live can_redo = @history.can_redo()

// Whether another tab has changed this wall's rig.
pub live is_stale = logbook.saved.rig_for(@level) != @finished.own

// Whatever the player does, the rig is one that can be saved, shared and opened again.
tested claim @wall.allows(@rig)

pub fn open(level: Level) {
  finish_change()
  @level = level
  load_saved_rig()
  logbook.note_level(level)
}

pub fn load_saved_rig() {
  @rig = logbook.saved.rig_for(@level)
  @finished = Draft(@rig)
  @selected = none
  @history.clear()
}

// Shows someone else's rig, which isn't saved unless the player changes it.
pub fn borrow(take rig: Rig, lender: Lender) {
  finish_change()
  @selected = none
  var next = @finished
  next.borrow(rig, lender)
  take_step(next)
}

pub fn give_back() {
  finish_change()
  @selected = none
  var next = @finished
  next.give_back()
  take_step(next)
}

pub fn finish_change() {
  var next = @finished
  next.change(@rig)
  take_step(next)
}

pub fn abandon_change() { @rig = @finished.shown() }

fn take_step(take next: Draft) {
  if next == @finished { return }
  @history.record(@finished)
  keep(next)
}

pub fn step_back() {
  finish_change()
  var earlier = @finished
  if @history.undo(edit earlier) { keep(earlier) }
}

pub fn step_forward() {
  finish_change()
  var later = @finished
  if @history.redo(edit later) { keep(later) }
}

fn keep(take next: Draft) {
  if next.own != @finished.own { logbook.note_rig(@level, next) }
  @rig = next.shown()
  @finished = next
  if @selected is some(number) and not @rig.straps.has(number) { @selected = none }
}

pub fn select(number: Int?) { @selected = number }

pub fn untie_everything() {
  @rig = @wall.empty_rig()
  @selected = none
  finish_change()
}

pub fn tie(from: Point, to: Point) {
  @selected = @rig.tie(from, to) catch refusal { return refuse(refusal) }
  finish_change()
}

pub fn untie(number: Int) {
  @rig.untie(number)
  @selected = none
  finish_change()
}

// This and `move` leave the change unfinished, since more of it may follow.
pub fn set_length(number: Int, centimeters: Int) {
  strap = @rig.straps.get(number) else return
  slack = centimeters - layout.span(@wall, @rig, strap)
  @rig.set_slack(number, slack.clamp(least_slack, most_slack))
}

pub fn move(point: Point, spot: Spot) {
  {
    match point {
      :ring(number) => @rig.place_ring(number, spot)
      :bag(index) => @rig.place_bag(index, spot)
      :anchor(_) | :eye(_) => {}
    }
  } catch refusal {
    refuse(refusal)
  }
}

// A new ring hangs low enough to make a narrow V, or stands as high if the strap is on the
// platform.
pub fn add_ring(number: Int) {
  strap = @rig.straps.get(number) else return
  (from, to) = (layout.position(@wall, @rig, strap.from), layout.position(@wall, @rig, strap.to))
  depth = min((to.x - from.x).abs(), 150.0)
  is_bridle = strap.from is :eye(_) and strap.to is :eye(_)
  move(
    :ring(number),
    layout.spot_near(from.toward(to, 0.5) + Vector { y: if is_bridle { -depth } else { depth } }),
  )
  finish_change()
}

pub fn remove_ring(number: Int) {
  @rig.remove_ring(number)
  finish_change()
}

fn refuse(refusal: Refusal) { toasts.show(explain(refusal), kind: :warning) }

table explain(refusal: Refusal) -> Str {
  :same_point                      => "A strap needs two different points."
  :no_such_point or :no_such_strap => "That isn't part of the rig any more."
  :out_of_straps                   => "You're out of straps. Untie one to use it elsewhere."
  :out_of_rings                    => "You're out of rings."
}
