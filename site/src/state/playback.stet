// The night that's being watched, if any, and how far it has got.
import ../rules/film { Film }
import ../rules/night { frames_per_second, last_frame }
import ../rules/venue { Venue }
import ./logbook
import ./workshop

pub var film: Frozen<Film>? = none
pub var is_playing = false

// Once it's true it stays so, which keeps the report up while the night is watched again.
pub var has_dawned = false

var position = 0.0

pub live frame = @position.to_int_clamped(0, last_frame)
pub live minute = night.minute_of(@frame)

pub fn start() {
  workshop.close_for_the_night()
  @film = Frozen.of(Film(workshop.wall, workshop.rig))
  play_from(0)
}

pub fn stop() {
  @film = none
  @has_dawned = false
  seek(0)
}

pub fn move_camp(venue: Venue) {
  stop()
  workshop.open(venue)
}

pub fn seek(frame: Int) {
  @is_playing = false
  move_to(F64(frame))
}

pub fn play_from(frame: Int) {
  @is_playing = true
  move_to(F64(frame))
}

pub fn toggle() {
  if @frame == last_frame { play_from(0) } else { @is_playing = not @is_playing }
}

fn move_to(position: F64) {
  @position = position.clamp(0.0, F64(last_frame))
  if @frame == last_frame and @film is some(film) {
    @is_playing = false
    @has_dawned = true
    logbook.award(workshop.venue, workshop.draft, film.morning)
  }
}

task play {
  run while @is_playing

  var before = await Window.next_frame()
  loop {
    now = await Window.next_frame()
    pace = @film?.pace(@frame) else 1.0

    // A hidden tab gets no frames, so a long gap counts as a short one.
    seconds = min(now - before, 250.0) / 1000.0
    before = now
    move_to(@position + seconds * pace * F64(frames_per_second))
  }
}

// A change to a stale rig would erase the other tab's work. None can be made during a night, which
// is left to play out with the wall and the rig that it began with.
task follow_other_tabs {
  run while workshop.is_stale and @film is none

  workshop.load_saved()
}
