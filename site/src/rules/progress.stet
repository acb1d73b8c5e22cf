// What's remembered between visits: the wall that's open, and each wall's rig and best result.
import json { Json }
import ./draft { Draft }
import ./guidebook
import ./night { Night }
import ./rig { Rig }
import ./venue { Venue }
import ./walls { Level }

pub type StarCount = Int where 0 <= it <= 3

pub data Progress {
  level: Level = :slab,
  rigs: Map<Level, Rig> = Map(),
  best_stars: Map<Level, Int> = Map(),
  // The tab that's open, if it isn't `level`'s.
  other_venue: Venue? = none,
}

pub Progress is Json

pub fn Progress.venue(self) -> Venue { @other_venue else :night(@level) }

pub fn Progress.open(edit self, venue: Venue) {
  claim @venue() == venue
  claim identical(@rigs, old @rigs) and identical(@best_stars, old @best_stars)

  @other_venue = if venue is :night(_) { none } else { venue }
  if venue is :night(level) { @level = level }
}

// A saved rig may have been made for an older version of its wall.
pub fn Progress.rig_for(self, level: Level) -> Rig {
  spec wall = level.wall()
  claim if @rigs.get(level) is some(saved) and wall.allows(saved) {
    identical(result, saved)
  } else {
    identical(result, guidebook.first_rig(level))
  }

  if @rigs.get(level) is some(rig) and level.wall().allows(rig) { return rig }
  guidebook.first_rig(level)
}

pub fn Progress.keep_rig(edit self, level: Level, draft: Draft) {
  // It's the player's own rig that's saved, whichever is being shown, and nothing else changes.
  claim identical(@rigs.get(level), some(draft.own))
  claim every other: Level {
    other == level or identical(@rigs.get(other), (old @rigs).get(other))
  }

  claim identical(self, Progress { ..old self, rigs: @rigs })

  @rigs[level] = draft.own
}

pub fn Progress.stars(self, level: Level) -> Int {
  // Whatever the save says, a wall has from none to three.
  claim 0 <= result <= 3

  StarCount.of(@best_stars.get(level) else 0) else 0
}

pub fn Progress.award(edit self, level: Level, draft: Draft, morning: Night) {
  // A wall keeps the most stars that a night on the player's own rig has earned.
  spec earned = if morning.rig == draft.own { morning.stars() } else { 0 }
  claim @stars(level) == max(earned, old @stars(level))

  // Watching a borrowed rig changes nothing at all.
  claim if draft.lender() is not none and morning.rig == draft.shown() { identical(self, old self) }

  // It earns nothing on another wall, and costs no rig.
  claim every other: Level { other == level or @stars(other) == (old self).stars(other) }
  claim identical(self, Progress { ..old self, best_stars: @best_stars })

  // A bad night never takes away a star.
  claim every other: Level { @stars(other) >= (old self).stars(other) }

  if morning.rig == draft.own { @best_stars[level] = max(morning.stars(), @stars(level)) }
}
