// The wall that's being rigged, the rig so far, and every way to change it.
import extra/undo
import widgets/toasts
import ../rules/layout
import ../rules/night { Night }
import ../rules/plan
import ../rules/rig { Point, Refusal, Rig, Spot, least_slack, most_slack }
import ../rules/vector { Vector }
import ../rules/walls { Level }
import ./logbook

pub var level = logbook.saved.level
pub var rig = logbook.saved.rig_for(@level)
pub var selected: Int? = none

var history = undo.History<Rig>.new()

// The rig after the last finished change. It lags behind during a drag, which is one step to undo.
var finished = @rig

// The wall's saved rig, as this tab last saw it. It differs while a link's rig is being shown.
var last_saved = @rig

pub live wall = @level.wall()
pub live dusk = Night(@wall, @rig).picture()
pub live planned = plan.picture(@wall, @rig, @dusk)
pub live untied = layout.untied_loads(@rig)
pub live can_undo = @history.can_undo()
pub live can_redo = @history.can_redo()

// Whether another tab has changed this wall's rig.
pub live is_stale = logbook.saved.rig_for(@level) != @last_saved

// Whatever the player does, the rig is one that can be saved, shared and opened again.
tested claim @wall.allows(@rig)

pub fn open(level: Level) {
  finish_change()
  @level = level
  load_saved_rig()
  logbook.note_level(level)
}

pub fn load_saved_rig() {
  @rig = logbook.saved.rig_for(@level)
  @finished = @rig
  @last_saved = @rig
  @selected = none
  @history.clear()
}

// Shows someone else's rig, which isn't saved until the player changes it. Returns false if it's
// the same as their own.
pub fn visit(level: Level, take shared: Rig) -> Bool {
  open(level)
  if shared == @rig { return false }
  @history.record(@rig)
  @rig = shared
  @finished = @rig
  true
}

pub fn finish_change() {
  if @rig == @finished { return }
  @history.record(@finished)
  keep()
}

pub fn abandon_change() { @rig = @finished }

pub fn step_back() {
  finish_change()
  if @history.undo(edit @rig) { keep() }
}

pub fn step_forward() {
  finish_change()
  if @history.redo(edit @rig) { keep() }
}

fn keep() {
  @finished = @rig
  @last_saved = @rig
  logbook.note_rig(@level, @rig)
  if @selected is some(number) and not @rig.straps.has(number) { @selected = none }
}

pub fn select(number: Int?) { @selected = number }

pub fn replace_rig(take replacement: Rig) {
  @rig = replacement
  @selected = none
  finish_change()
}

pub fn tie(from: Point, to: Point) {
  @selected = @rig.tie(from, to) catch refusal { return refuse(refusal) }
  finish_change()
}

pub fn untie(number: Int) {
  @rig.untie(number)
  @selected = none
  finish_change()
}

// This and `move` leave the change unfinished, since more of it may follow.
pub fn set_length(number: Int, centimeters: Int) {
  strap = @rig.straps.get(number) else return
  slack = centimeters - layout.span(@wall, @rig, strap)
  @rig.set_slack(number, slack.clamp(least_slack, most_slack))
}

pub fn move(point: Point, spot: Spot) {
  {
    match point {
      :ring(number) => @rig.place_ring(number, spot)
      :bag(index) => @rig.place_bag(index, spot)
      :anchor(_) | :eye(_) => {}
    }
  } catch refusal {
    refuse(refusal)
  }
}

// A new ring hangs low enough to make a narrow V, or stands as high if the strap is on the
// platform.
pub fn add_ring(number: Int) {
  strap = @rig.straps.get(number) else return
  (from, to) = (layout.position(@wall, @rig, strap.from), layout.position(@wall, @rig, strap.to))
  depth = min((to.x - from.x).abs(), 150.0)
  is_bridle = strap.from is :eye(_) and strap.to is :eye(_)
  move(
    :ring(number),
    layout.spot_near(from.toward(to, 0.5) + Vector { y: if is_bridle { -depth } else { depth } }),
  )
  finish_change()
}

pub fn remove_ring(number: Int) {
  @rig.remove_ring(number)
  finish_change()
}

fn refuse(refusal: Refusal) { toasts.show(explain(refusal), kind: :warning) }

table explain(refusal: Refusal) -> Str {
  :same_point                      => "A strap needs two different points."
  :no_such_point or :no_such_strap => "That isn't part of the rig any more."
  :out_of_straps                   => "You're out of straps. Untie one to use it elsewhere."
  :out_of_rings                    => "You're out of rings."
}
