// A Night on the Wall: a puzzle about hanging a camp from a cliff.
import widgets/tabs
import widgets/toasts
import widgets/tooltips
import ./panel/bench { Bench, Story }
import ./panel/caption { Caption }
import ./panel/masthead { Masthead }
import ./panel/meters { Meters }
import ./panel/night_log { NightLog }
import ./panel/report { Report }
import ./panel/timeline { Timeline }
import ./picture/stage { Stage }
import ./state/keys
import ./state/playback

view Page() {
  <div class="dark game" on.keydown={keys.press(event)}>
    <Masthead/>
    <main>
      <tabs.Panel id="nights" class="camp">
        <div class="theater">
          <div class="viewport"><Stage/><Caption/></div>
          <Timeline/>
        </div>
        <Panel/>
      </tabs.Panel>
    </main>
    <toasts.ToastList/>
    <tooltips.Tooltips/>
  </div>
}

view Panel() {
  if playback.film is some(film) {
    <aside class="panel">
      if playback.has_dawned { <Report film={film}/> } else { <Story/><Meters film={film}/> }
      <NightLog film={film}/>
    </aside>
  } else {
    <aside class="panel"><Bench/></aside>
  }
}
