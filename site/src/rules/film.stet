// A whole night, recorded so that it can be watched, paused and wound back.
import ./frame { Frame }
import ./night { Night }
import ./rig { Rig }
import ./wall { Wall }

pub data Film { frames: List<Frame>, morning: Night }

pub fn Film.new(wall: Wall, rig: Rig) -> Film {
  claim result.morning.is_over()

  // No load that's shown on a strap is more than the worst that's reported for it.
  claim every frame in result.frames { is_within(frame, result.morning) }

  var night = Night(wall, rig)
  var frames: List<Frame> = [night.picture()]
  while not night.is_over() {
    invariant every frame in frames { is_within(frame, night) }

    night.advance()
    frames.push(night.picture())
  }

  Film { frames, morning: night }
}

spec fn is_within(frame: Frame, night: Night) -> Bool {
  frame.straps.size == night.strap_peaks.size and every index, strap in frame.straps {
    strap.webbing.tension <= night.strap_peaks[index].load
  }
}

// How fast to play. It slows down as an anchor goes, and hurries once the camp is deserted.
pub fn Film.pace(self, frame: Int) -> F64 {
  if @morning.failures.any((_, failed) => failed - 4 <= frame < failed + 30) { return 0.3 }
  if @morning.sleepers_left is some(left) and frame > left.frame + 220 { 5.0 } else { 1.0 }
}

// Cuts the night into equal parts, and gives a strap's worst load in each.
pub fn Film.load_history(self, strap: Int, parts: Int) -> List<F64> {
  var loads = List.filled(parts, 0.0)
  peak = @morning.strap_peaks[strap]
  for index, frame in @frames {
    edit worst = loads[index * parts / @frames.size]
    worst =
      max(worst, if index == peak.frame { peak.load } else { frame.straps[strap].webbing.tension })
  }

  loads
}
