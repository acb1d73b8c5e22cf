// A night as it unfolds, a frame at a time. Nothing in it is random, so a rig's night is always the
// same. The clock runs fast and the physics doesn't: eight hours take 32 seconds.
import ./camp { Camp, steps_per_second }
import ./frame { Frame }
import ./layout
import ./peak { Peak }
import ./rig { Rig }
import ./script { Pose }
import ./teapot { Teapot }
import ./vector { Vector }
import ./wall { Wall, night_minutes }

pub const frames_per_second = 60
pub const frames_per_minute = 4
pub const last_frame = night_minutes * frames_per_minute

// The sleepers slide off a platform that tilts by more degrees than this.
pub const steepest_bed = 30.0

// When something left the platform, and the platform's tilt then, in degrees clockwise.
pub data Departure { frame: Int, tilt: F64 }

pub type Night {
  pub readonly wall: Wall,
  pub readonly rig: Rig,
  pub readonly camp: Camp,
  pub readonly frame: Int = 0,
  // These two are in the order of the camp's lines and holds.
  pub readonly strap_peaks: List<Peak>,
  pub readonly anchor_peaks: List<Peak>,
  // These two give the frame in which an anchor or a bag went, by its index.
  pub readonly failures: Map<Int, Int> = Map(),
  pub readonly lost_bags: Map<Int, Int> = Map(),
  pub readonly sleepers_left: Departure? = none,
  pub readonly teapot_left: Departure? = none,
  pub readonly worst_tilt: F64 = 0.0,
  teapot: Teapot,
  // A teapot that's tossed up may land again, so its departure is known only afterward.
  teapot_last_touched: Departure,
}
  // The night is judged by the ratings and the forecast that the player was shown.
  claim @camp.is_on(@wall) and @frame >= 0
  claim every method { identical(@wall, old @wall) and identical(@rig, old @rig) }
  // The weak bolt doesn't let go before its hour, and doesn't hold after it.
  claim every hold in @camp.holds {
    is_due = @frame > 0 and any cue in @wall.cues {
      cue.happening == :bolt_goes and cue.minute * frames_per_minute <= @frame
    }

    if is_due { not (hold.is_weak and hold.is_holding()) } else { hold.grip is not :let_go }
  }
  // No strap ever bears more than its worst load, and a worst load never goes down.
  claim @strap_peaks.size == @camp.lines.size
    and every index, line in @camp.lines { line.webbing.tension <= @strap_peaks[index].load }
  claim every method {
    @strap_peaks.size == old @strap_peaks.size
      and every index, was in old @strap_peaks { was.load <= @strap_peaks[index].load }
  }
  // An anchor has been ripped out exactly when its worst load is more than its rating.
  claim @anchor_peaks.size == @camp.holds.size and every index, hold in @camp.holds {
    (hold.grip is :ripped(_)) == (@anchor_peaks[index].load > hold.rating)
  }
  // The teapot's departure is the moment that it last touched the platform, and is never revised.
  claim identical(
    @teapot_left,
    if @teapot.has_departed { some(@teapot_last_touched) } else { none },
  )
  claim every method {
    old @teapot_left is none or identical(@teapot_left, old @teapot_left)
  }
  // Nor do the sleepers come back.
  claim every method {
    old @sleepers_left is none or identical(@sleepers_left, old @sleepers_left)
  }
  // The report's figures come only from the steps.
  claim every method except [advance, step] {
    identical(@strap_peaks, old @strap_peaks)
      and identical(@anchor_peaks, old @anchor_peaks)
      and identical(@teapot_last_touched, old @teapot_last_touched)
  }

// The camp at dusk, hanging still. Straps are worked out one after another, and a swinging camp can
// make much of the least difference, so their order mustn't be left to how they were tied.
pub fn Night.new(take wall: Wall, rig: Rig) -> Night {
  // A strap's worst load starts as the one that it really bears.
  claim every index, line in result.camp.lines {
    result.strap_peaks[index].load == line.webbing.tension
  }

  dusk(wall, rig.in_number_order())
}

fn dusk(take wall: Wall, take rig: Rig) -> Night {
  var camp = Camp(wall, rig, script.poses_at(wall.cues, 0.0).map(pose => pose.weight()))
  camp.settle()
  strap_peaks = camp.lines.map(line => Peak(line.webbing.tension))
  anchor_peaks = List.filled_by(camp.holds.size, index => peak_at_dusk(camp, index))
  teapot = Teapot(camp.platform())
  teapot_last_touched = Departure { frame: 0, tilt: camp.tilt() }
  Night { wall, rig, camp, strap_peaks, anchor_peaks, teapot, teapot_last_touched }
}

// Rigs are equal whatever order their straps were tied in. A night goes on from nothing but itself,
// so two that are identical at dusk stay so.
pub proof fn same_rig_has_same_night(wall: Wall, one: Rig, other: Rig) {
  require wall.allows(one) and one == other
  claim if Night(wall, one) returns first {
    if Night(wall, other) returns second { identical(first, second) }
  }

  rig.same_rig_has_one_order(one, other)
}

// An anchor isn't put to the test until the first step, so an overload counts only from then.
fn peak_at_dusk(camp: Camp, anchor: Int) -> Peak {
  load = camp.force_on(anchor).length()
  Peak(if load <= camp.holds[anchor].rating { load } else { 0.0 })
}

pub fn minute_of(frame: Int) -> F64 { F64(frame) / F64(frames_per_minute) }

pub fn Night.is_over(self) -> Bool { @frame >= last_frame }

pub fn Night.picture(self) -> Frame { Frame.of(@camp, @teapot, @poses(), @wind()) }

fn Night.poses(self) -> List<Pose> {
  if @sleepers_left is none { script.poses_at(@wall.cues, minute_of(@frame)) } else { [] }
}

fn Night.wind(self) -> F64 { script.wind_at(@wall.cues, minute_of(@frame)) }

pub fn Night.advance(edit self) {
  @frame += 1
  if has_bolts_hour_come(@wall, @frame) { @camp.release_weak_bolt() }
  @camp.carry(@poses().map(pose => pose.weight()))
  wind = @wind()
  for _ in 0..steps_per_second / frames_per_second { @step(wind) }
  @note_failures()
}

fn has_bolts_hour_come(wall: Wall, frame: Int) -> Bool {
  wall.cues.any(cue => cue.happening == :bolt_goes and cue.minute * frames_per_minute <= frame)
}

fn Night.step(edit self, wind: F64) {
  // A worst load is one that was really borne, in the frame that's given.
  claim every index, was in old @strap_peaks {
    @strap_peaks[index].follows(was, @camp.lines[index].webbing.tension, @frame)
  }

  claim every index, was in old @anchor_peaks {
    if (old @camp).holds[index].is_holding() {
      @anchor_peaks[index].follows(was, @camp.force_on(index).length(), @frame)
    }
  }

  // A teapot that's in the air keeps the tilt that it last felt.
  claim identical(
    @teapot_last_touched,
    if @teapot.is_touching { @departure() } else { old @teapot_last_touched },
  )

  // The sleepers bail out past 30°, whichever end is the low one.
  claim if old @sleepers_left is none {
    now = Departure { frame: @frame, tilt: @camp.tilt() }
    identical(@sleepers_left, if now.tilt > 30.0 or now.tilt < -30.0 { some(now) } else { none })
  }

  seconds = 1.0 / F64(steps_per_second)
  @camp.push_bags(Vector { x: wind * seconds })
  @camp.step()
  note_peaks(edit @strap_peaks, edit @anchor_peaks, @camp, @frame)
  here = @departure()
  @worst_tilt = max(@worst_tilt, here.tilt.abs())
  if @sleepers_left is none and here.tilt.abs() > steepest_bed { @sleepers_left = here }

  @teapot.step(@camp.platform(), seconds)
  if @teapot.is_touching { @teapot_last_touched = here }
  if @teapot.has_departed { @teapot_left = @teapot_last_touched }
}

// The peaks are taken at every step, since a shock can come and go between two frames. An anchor
// that's out still gets yanked about, which doesn't count.
fn note_peaks(edit straps: List<Peak>, edit anchors: List<Peak>, camp: Camp, frame: Int) {
  for index, edit peak in straps { peak.note(camp.lines[index].webbing.tension, frame) }
  for index, edit peak in anchors {
    match camp.holds[index].grip {
      :holding => peak.note(camp.force_on(index).length(), frame)
      :ripped(load) => peak.note(load, frame)
      :let_go => {}
    }
  }
}

fn Night.departure(self) -> Departure { Departure { frame: @frame, tilt: @camp.tilt() } }

fn Night.note_failures(edit self) {
  failures_before = @failures.size
  var holding = List<Int>()
  for index, hold in @camp.holds {
    if hold.is_holding() { holding.push(index) } else { _ = @failures.get_or_insert(index, @frame) }
  }

  if @frame == 1 or @failures.size > failures_before { @note_losses(holding) }
}

// Whatever no longer hangs from one of these anchors is on its way down.
fn Night.note_losses(edit self, anchors: [Int]) {
  held = layout.hanging_from(@rig, anchors)
  for bag in 0..@wall.bags.size {
    if not held.has(:bag(bag)) { _ = @lost_bags.get_or_insert(bag, @frame) }
  }

  if held.has(:eye(:middle)) { return }
  if @sleepers_left is none { @sleepers_left = @departure() }
  @teapot.depart()
  @teapot_left = @teapot_last_touched
}

pub fn Night.kept_everyone(self) -> Bool { @sleepers_left is none and @lost_bags.is_empty() }

pub fn Night.spared_the_anchors(self) -> Bool {
  @camp.holds.all(hold => hold.grip is not :ripped(_))
}

// The anchors and the teapot count only if the sleepers and their luggage are still there.
pub fn Night.stars(self) -> Int {
  spec has_fallen = @sleepers_left is not none or @lost_bags.size > 0
  spec was_overloaded = any index, anchor in @wall.anchors {
    @anchor_peaks[index].load > F64(anchor.rating)
  }

  spec missed = (if was_overloaded { 1 } else { 0 }) + (if @teapot.has_departed { 1 } else { 0 })
  claim result == if has_fallen { 0 } else { 3 - missed }

  if not @kept_everyone() { return 0 }
  1 + [@spared_the_anchors(), @teapot_left is none].count(is_met => is_met)
}
