// The bar under the picture, which starts the night and then winds it back and forth.
import icons { Icon }
import ../rules/night { last_frame }
import ../rules/wall { Cue, night_minutes }
import ../rules/words
import ../state/playback
import ../state/workshop
import ./forecast { CueIcon }

pub view Timeline() {
  live is_rigging = playback.film is none

  <div class="timeline">
    <button
      class="bedtime"
      class.primary={@is_rigging}
      disabled={not workshop.untied.is_empty()}
      on.click={if @is_rigging { playback.start() } else { playback.stop() }}
    >
      if @is_rigging {
        <Icon name={icons.moon}/>"Sleep on it"
      } else {
        <Icon name={icons.wrench}/>"Change the rig"
      }
    </button>
    <Track is_rigging={@is_rigging}/>
    <button
      class="icon"
      aria-label={if playback.is_playing { "Pause" } else { "Play" }}
      disabled={@is_rigging}
      on.click={playback.toggle()}
    >
      <Icon name={if playback.is_playing { icons.pause } else { icons.play }}/>
    </button>
    <button
      class="icon"
      aria-label="Skip to dawn"
      data-tip="Skip to dawn"
      disabled={@is_rigging}
      on.click={playback.seek(last_frame)}
    >
      <Icon name={icons.skip_forward}/>
    </button>
  </div>
}

view Track(is_rigging: Bool) {
  <div class="track">
    <div class="cues" aria-hidden="true"><Cues cues={workshop.wall.cues}/></div>
    <input
      type="range"
      aria-label="Time of night"
      aria-valuetext={words.clock_at(playback.frame)}
      min="0"
      max={last_frame}
      disabled={is_rigging}
      value={playback.frame}
      on.input={playback.seek(value)}
    />
    <div class="hours muted" aria-hidden="true">
      for minute in 0..=night_minutes by 120 { <span>{words.clock(minute)}</span> }
    </div>
  </div>
}

// Only the browser knows the track's width, so style.css keeps the icons apart. Each event holds
// the later ones, which inherit how far along it has had to go.
view Cues(cues: [Cue]) {
  cue = cues.first() else return

  <div
    class="cue"
    style.--time="{100.0 * F64(cue.minute) / F64(night_minutes)}%"
    style.--later-count="{cues.size - 1}"
  >
    <span data-tip="{words.clock(cue.minute)} {words.forecast(cue.happening)}">
      <CueIcon happening={cue.happening}/>
    </span>
    <div class="later-cues"><Cues cues={cues[1..]}/></div>
  </div>
}
