// The player's progress, kept in the browser.
import storage
import ../rules/progress { Progress, StarCount }
import ../rules/rig { Rig }
import ../rules/walls { Level }

live slot = storage.slot("progress", Progress {})

pub live saved = @slot.value

pub fn note_level(level: Level) { @slot.change(it => it.level = level) }

pub fn note_rig(level: Level, rig: Rig) { @slot.change(it => it.rigs[level] = copy rig) }

pub fn award(level: Level, stars: StarCount) { @slot.change(it => it.award(level, stars)) }
