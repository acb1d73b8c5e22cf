// The bar under the picture, which starts the night and then winds it back and forth.
import icons { Icon }
import styles { Style }
import ../rules/night { last_frame }
import ../rules/wall { Cue, Happening, night_minutes }
import ../rules/words
import ../state/playback
import ../state/workshop

pub view Timeline() {
  live is_rigging = playback.film is none

  <div class="timeline">
    <button
      class="bedtime"
      class.primary={@is_rigging}
      disabled={not workshop.untied.is_empty()}
      on.click={if @is_rigging { playback.start() } else { playback.stop() }}
    >
      if @is_rigging {
        <Icon name={icons.moon}/>"Sleep on it"
      } else {
        <Icon name={icons.wrench}/>"Change the rig"
      }
    </button>
    <Track is_rigging={@is_rigging}/>
    <button
      class="icon"
      aria-label={if playback.is_playing { "Pause" } else { "Play" }}
      disabled={@is_rigging}
      on.click={playback.toggle()}
    >
      <Icon name={if playback.is_playing { icons.pause } else { icons.play }}/>
    </button>
    <button
      class="icon"
      aria-label="Skip to dawn"
      data-tip="Skip to dawn"
      disabled={@is_rigging}
      on.click={playback.seek(last_frame)}
    >
      <Icon name={icons.skip_forward}/>
    </button>
  </div>
}

// From the middle of one icon to that of the next, in ems.
const icon_pitch = 1.3

// An icon is no further left than its own time, or than any earlier event's with the icons between
// them side by side. Only the browser knows the track's width, so style.css picks the furthest.
fn left_bounds(cues: [Cue], index: Int) -> Style {
  var bounds = List<Style>()
  for earlier in 0..=index {
    percent = 100.0 * F64(cues[earlier].minute) / F64(night_minutes)
    bounds.push("{percent}% + {icon_pitch * F64(index - earlier)}em")
  }

  styles.join_with_commas(bounds)
}

view Track(is_rigging: Bool) {
  <div class="track">
    <div class="cues" aria-hidden="true">
      for index, cue in workshop.wall.cues key index {
        <span
          style.--left-bounds={left_bounds(workshop.wall.cues, index)}
          style.--room-for-later="{icon_pitch * F64(workshop.wall.cues.size - 1 - index)}em"
          data-tip="{words.clock(cue.minute)} {words.forecast(cue.happening)}"
        >
          <CueIcon happening={cue.happening}/>
        </span>
      }
    </div>
    <input
      type="range"
      aria-label="Time of night"
      aria-valuetext={words.clock_at(playback.frame)}
      min="0"
      max={last_frame}
      disabled={is_rigging}
      value={playback.frame}
      on.input={playback.seek(value)}
    />
    <div class="hours muted" aria-hidden="true">
      for minute in 0..=night_minutes by 120 { <span>{words.clock(minute)}</span> }
    </div>
  </div>
}

pub view CueIcon(happening: Happening) {
  <span class="cue-icon" class.overloaded={happening == :bolt_goes}>
    match happening {
      :roll(_, _) => <Icon name={icons.rotate_cw}/>
      :tea(_, _) => <Icon name={icons.coffee}/>
      :gust(_) => <Icon name={icons.wind}/>
      :goat_arrives(_) | :goat_leaves => <Icon name={icons.paw_print}/>
      :bolt_goes => <Icon name={icons.zap}/>
    }
  </span>
}
