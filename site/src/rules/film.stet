// A whole night, recorded so that it can be watched, paused and wound back.
import ./frame { Frame }
import ./night { Night }
import ./rig { Rig }
import ./wall { Wall }

pub data Film { frames: List<Frame>, morning: Night }

pub fn Film.new(wall: Wall, rig: Rig) -> Film {
  var night = Night(wall, rig)
  var frames: List<Frame> = [night.picture()]
  while not night.is_over() {
    night.advance()
    frames.push(night.picture())
  }

  Film { frames, morning: night }
}

// How fast to play. It slows down as an anchor goes, and hurries once the camp is deserted.
pub fn Film.pace(self, frame: Int) -> F64 {
  if @morning.failures.any((_, failed) => failed - 4 <= frame < failed + 30) { return 0.3 }
  if @morning.sleepers_left is some(left) and frame > left.frame + 220 { 5.0 } else { 1.0 }
}
