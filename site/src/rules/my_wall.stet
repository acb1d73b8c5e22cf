// The wall that the player has set, with their rig and their stars there.
import json { Json }
import ./dare { Dare }
import ./draft { Draft }
import ./limits
import ./night { Night }
import ./rig { Rig }
import ./rigged_wall { RiggedWall }
import ./wall { Wall }
import ./walls { Level }

// The most stars that a wall has given, and the rig that last earned that many.
pub data Win { stars: Int, rig: Rig } where 1 <= stars <= 3
Win is Json

pub type MyWall { pub readonly wall: Wall, rig: Rig, pub readonly best: Win? = none }
  // This is checked as a save is read, too.
  claim limits.breach(@wall) is none

pub MyWall is Json

pub fn MyWall.new() -> MyWall {
  first = RiggedWall.copy_of(:slab, Level.slab.wall().empty_rig())
  wall = Wall { ..first.wall, title: "My wall" }
  if limits.breach(wall) is not none { panic("the first wall breaks a limit") }
  MyWall { wall, rig: first.rig }
}

pub fn MyWall.rigged_wall(self) -> RiggedWall {
  claim result.wall == @wall
  claim if @wall.allows(result.rig) returns is_allowed { is_allowed }

  RiggedWall { wall: @wall, rig: @wall.rig_or_empty(@rig) }
}

pub fn MyWall.stars(self) -> Int { @best?.stars else 0 }

// The night is played again, since a save can say anything.
pub fn MyWall.dare(self) -> Dare? {
  claim if result is some(dare) {
    @stars() == 3 and identical(dare.wall, @wall) and identical(some(dare.guide), @best?.rig)
  }

  best = try @best
  if best.stars == 3 { Dare.of(@wall, best.rig) } else { none }
}

// Takes a version of the wall. A new one has no `best`, and one from Undo or Redo has what it had.
pub fn MyWall.keep(edit self, wall: Wall, draft: Draft, best: Win?) {
  require limits.breach(wall) is none

  // It's the player's own rig that's saved, whichever is being shown.
  claim identical(@wall, wall) and identical(@rig, draft.own)

  // The stars stay through a change of rig or of words, and through no other.
  claim identical(@best, if wall.plays_like(old @wall) { old @best } else { best })

  if not wall.plays_like(@wall) { @best = best }
  @wall = wall
  @rig = draft.own
}

// Another tab may have changed the wall while the night was being watched.
pub fn MyWall.award(edit self, morning: Night) {
  spec earned = if morning.wall.plays_like(old @wall) { morning.stars() } else { 0 }
  claim @stars() == max(earned, old @stars())
  claim identical(self, old self) or identical(@best?.rig, some(morning.rig))
  claim if earned == 3 { identical(@best?.rig, some(morning.rig)) }
  claim if earned == 0 or earned < old @stars() { identical(self, old self) }
  claim identical(@wall, old @wall) and identical(@rig, old @rig)

  stars = morning.stars()
  if morning.wall.plays_like(@wall) and stars >= max(1, @stars()) {
    @best = Win { stars, rig: morning.rig }
  }
}
