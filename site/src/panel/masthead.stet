// The title, and a tab for each wall.
import icons { Icon }
import widgets/tabs
import ../state/logbook
import ../state/playback
import ../state/workshop
import ./help { Help }
import ./parts { Stars }
import ./share { ShareButton }

pub view Masthead() {
  var shows_help = false

  <header class="masthead">
    <h1>"A Night on the Wall"</h1>
    <tabs.Tabs
      id="nights"
      class="nights"
      aria-label="Nights"
      items={logbook.venues}
      selected={workshop.venue}
      on.select={if value != workshop.venue { playback.move_camp(value) }}
    >
      view label(venue) {
        match venue {
          :night(level) => <span><span class="wide-only">"Night "</span>{Int(level) + 1}</span>
          :mine => <span>"My wall"</span>
          :friends => <span>"Friend's wall"</span>
        }
        <Stars count={logbook.stars_at(venue)}/>
      }
    </tabs.Tabs>
    <ShareButton/>
    <button class="icon" aria-label="Help" data-tip="How to play" on.click={@shows_help = true}>
      <Icon name={icons.circle_question_mark}/>
    </button>
  </header>
  if @shows_help { <Help on.close={@shows_help = false}/> }
}
