// The friends' walls that the player has opened, each with their own rig and stars there.
import json { Json }
import ./dare { Dare }
import ./draft { Draft }
import ./limits
import ./night { Night }
import ./progress { StarCount }
import ./rig { Rig }
import ./rigged_wall { RiggedWall }
import ./wall { Wall }

// The player's rig is private, so that it's saved by `keep_rig` alone, and never read unchecked.
pub type Visit {
  pub readonly wall: Wall,
  pub readonly guide: Rig,
  rig: Rig,
  pub readonly stars: StarCount = 0,
}

pub Visit is Json { is_saved = true }

// Returns none for a damaged one.
pub fn Visit.from_text(text: Str) -> Visit? {
  visit = try json.try_decode<Visit>(text)
  if limits.breach(visit.wall) is none { visit } else { none }
}

pub fn Visit.rigged_wall(self) -> RiggedWall {
  // A saved rig is used if its wall allows it, and only then.
  claim identical(result.wall, @wall)
  claim if @wall.allows(result.rig) returns is_allowed { is_allowed }
  claim if @wall.allows(@rig) { identical(result.rig, @rig) }

  RiggedWall { wall: @wall, rig: @wall.rig_or_empty(@rig) }
}

pub fn Visit.keep_rig(edit self, draft: Draft) {
  // It's the player's own rig that's saved, whichever is being shown, and nothing else changes.
  claim identical(self, Visit { ..old self, rig: draft.own })

  @rig = draft.own
}

pub fn Visit.award(edit self, draft: Draft, morning: Night) {
  // As on the seven, it keeps the most stars that a night on the player's own rig has earned.
  claim @stars == max(old @stars, if morning.rig == draft.own { morning.stars() } else { 0 })
  claim identical(self, Visit { ..old self, stars: @stars })

  if morning.rig == draft.own { @stars = max(@stars, morning.stars()) }
}

// A wall that comes again with other words, or another guidebook's rig, is the same wall.
pub fn key_for(visits: Map<Text, Visit>, wall: Wall) -> Text? {
  claim if result is some(key) {
    visits.get(key) is some(visit) and visit.wall.plays_like(wall)
  } else {
    every _, visit in visits { not visit.wall.plays_like(wall) }
  }

  for key, visit in visits {
    if visit.wall.plays_like(wall) { return key }
  }

  none
}

// Takes in a link's wall, and returns its key, which is `spare_key` if it hasn't been seen before.
pub fn open(edit visits: Map<Text, Visit>, dare: Dare, spare_key: Text) -> Text {
  require not visits.has(spare_key)
  claim visits.get(result) is some(visit)
    and identical(visit.wall, dare.wall)
    and identical(visit.guide, dare.guide)

  // A new wall has nothing tied and no stars, and an earlier one is found again.
  claim (result == spare_key) == every _, was in old visits { not was.wall.plays_like(dare.wall) }
  claim if visits.get(spare_key) is some(visit) { visit.rig.straps.is_empty() and visit.stars == 0 }

  // Opening a link never costs the player a wall, a rig or a star.
  claim every key, was in old visits {
    visits.get(key) is some(visit)
      and visit.wall.plays_like(was.wall)
      and identical(visit.rig, was.rig)
      and visit.stars == was.stars
  }

  key = key_for(visits, dare.wall) else {
    visits[spare_key] = Visit { wall: dare.wall, guide: dare.guide, rig: dare.wall.empty_rig() }
    return spare_key
  }

  visits[key].wall = dare.wall
  visits[key].guide = dare.guide
  key
}
