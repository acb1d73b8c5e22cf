// The player's progress, kept in the browser.
import storage
import ../rules/draft { Draft }
import ../rules/night { Night }
import ../rules/progress { Progress }
import ../rules/walls { Level }

live slot = storage.slot("progress", Progress {})

pub live saved = @slot.value

pub fn note_level(level: Level) { @slot.change(it => it.level = level) }

pub fn note_rig(level: Level, draft: Draft) { @slot.change(it => it.keep_rig(level, draft)) }

pub fn award(level: Level, draft: Draft, morning: Night) {
  @slot.change(it => it.award(level, draft, morning))
}
