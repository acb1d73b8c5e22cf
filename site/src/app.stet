import widgets/shortcuts { Command }
import widgets/tabs
import widgets/toasts
import widgets/tooltips
import ./panel/bench { Bench, Story }
import ./panel/caption { Caption }
import ./panel/masthead { Masthead }
import ./panel/meters { Meters }
import ./panel/night_log { NightLog }
import ./panel/report { Report }
import ./panel/timeline { Timeline }
import ./picture/stage { Stage }
import ./state/hand
import ./state/playback
import ./state/workshop

type Shortcut = drop | untie | undo | redo

const commands: List<Command<Shortcut>> = [
  Command { id: :drop, label: "Drop what you're holding", keys: "escape" },
  Command { id: :untie, label: "Untie the selected strap", keys: "delete" },
  Command { id: :undo, label: "Undo", keys: "mod+z" },
  Command { id: :redo, label: "Redo", keys: "mod+shift+z" },
]

var listener = shortcuts.Listener()

fn run(shortcut: Shortcut) {
  if playback.film is not none { return }
  hand.cancel()
  match shortcut {
    :drop => workshop.select(none)
    :untie => if workshop.selected is some(number) { workshop.untie(number) }
    :undo => workshop.step_back()
    :redo => workshop.step_forward()
  }
}

view Page() {
  <div
    class="dark game"
    on.keydown={if @listener.press(event, commands) is some(shortcut) { run(shortcut) }}
  >
    <Masthead/>
    <main>
      <tabs.Panel id="nights" class="camp">
        <div class="theater">
          <div class="viewport"><Stage/><Caption/></div>
          <Timeline/>
        </div>
        <Panel/>
      </tabs.Panel>
    </main>
    <toasts.ToastList/>
    <tooltips.Tooltips/>
  </div>
}

view Panel() {
  if playback.film is some(film) {
    <aside class="panel">
      if playback.has_dawned { <Report film={film}/> } else { <Story/><Meters film={film}/> }
      <NightLog film={film}/>
    </aside>
  } else {
    <aside class="panel"><Bench/></aside>
  }
}
