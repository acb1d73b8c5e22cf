// The title, and a tab for each night of the week.
import icons { Icon }
import widgets/tabs
import ../rules/walls { Level }
import ../state/logbook
import ../state/playback
import ../state/workshop
import ./help { Help }
import ./report { Stars }
import ./share { ShareButton }

pub view Masthead() {
  var shows_help = false

  <header class="masthead">
    <h1>"A Night on the Wall"</h1>
    <tabs.Tabs
      id="nights"
      class="nights"
      aria-label="Nights"
      items={Level.all}
      selected={workshop.level}
      on.select={if value != workshop.level { playback.move_camp(value) }}
    >
      view label(level) {
        <span><span class="wide-only">"Night "</span>{Int(level) + 1}</span>
        <Stars count={logbook.saved.stars(level)}/>
      }
    </tabs.Tabs>
    <ShareButton/>
    <button class="icon" aria-label="Help" data-tip="How to play" on.click={@shows_help = true}>
      <Icon name={icons.circle_question_mark}/>
    </button>
  </header>
  if @shows_help { <Help on.close={@shows_help = false}/> }
}
