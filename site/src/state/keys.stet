// The keyboard's shortcuts, which work while the camp is being rigged.
import widgets/shortcuts { Command }
import ./hand
import ./playback
import ./workshop

pub type Shortcut = escape | untie | undo | redo

pub const commands: List<Command<Shortcut>> = [
  Command { id: :escape, label: "Drop what you're holding", keys: "escape" },
  Command { id: :untie, label: "Untie the selected strap", keys: "delete" },
  Command { id: :undo, label: "Undo", keys: "mod+z" },
  Command { id: :redo, label: "Redo", keys: "mod+shift+z" },
]

var listener = shortcuts.Listener()

pub fn press(event: KeyEvent) {
  if playback.film is not none { return }
  shortcut = @listener.press(event, commands) else return

  // Unlike the buttons that do the same, these keys take over from the pointer.
  if shortcut != :escape { workshop.abandon_gesture() }
  match shortcut {
    :escape => hand.escape()
    :untie => if workshop.selected is some(number) { workshop.untie(number) }
    :undo => workshop.step_back()
    :redo => workshop.step_forward()
  }
}
