// The night's events, as they turn out.
import ../rules/diary
import ../rules/film { Film }
import ../state/playback
import ./parts { Replay }

pub view NightLog(film: Frozen<Film>) {
  live entries = diary.entries(film.morning)
  live shown = @entries.count(entry => playback.has_dawned or entry.frame <= playback.frame)

  <section>
    <h3>"The night's log"</h3>
    <ol class="events log" aria-live="polite">
      <li><Replay frame={0}/>" Lights out"</li>
      for index, entry in @entries[..@shown] key index {
        <li class.overloaded={entry.is_mishap}><Replay frame={entry.frame}/>" {entry.text}"</li>
      }
    </ol>
  </section>
}
