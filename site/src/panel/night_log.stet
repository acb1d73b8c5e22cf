// The night's events, as they're forecast and as they turn out.
import ../rules/diary
import ../rules/film { Film }
import ../rules/night { frames_per_second }
import ../rules/words
import ../state/playback
import ../state/workshop
import ./timeline { CueIcon }

pub view Forecast() {
  <section>
    <h3>"Tonight's forecast"</h3>
    <ol class="events forecast">
      for index, cue in workshop.wall.cues key index {
        <li class.overloaded={cue.happening == :bolt_goes}>
          <time>"{words.clock(cue.minute)} "</time>
          <CueIcon happening={cue.happening}/>
          {words.forecast(cue.happening)}
        </li>
      }
    </ol>
  </section>
}

pub view NightLog(film: Frozen<Film>) {
  live entries = diary.entries(film.morning)
  live shown = @entries.count(entry => playback.has_dawned or entry.frame <= playback.frame)

  <section>
    <h3>"The night's log"</h3>
    <ol class="events log" aria-live="polite">
      <li><Replay frame={0}/>" Lights out"</li>
      for index, entry in @entries[..@shown] key index {
        <li class.overloaded={entry.is_mishap}><Replay frame={entry.frame}/>" {entry.text}"</li>
      }
    </ol>
  </section>
}

// A time that can be pressed, to watch again from just before it.
pub view Replay(frame: Int) {
  <button
    class="link"
    data-tip="Watch this again"
    on.click={playback.play_from(frame - frames_per_second / 2)}
  >
    {words.clock_at(frame)}
  </button>
}
