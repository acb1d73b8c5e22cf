// The player's progress, kept in the browser.
import storage
import ../rules/draft { Draft }
import ../rules/my_wall { MyWall, Win }
import ../rules/night { Night }
import ../rules/progress { Progress }
import ../rules/rigged_wall { RiggedWall }
import ../rules/venue { Venue }
import ../rules/wall { Wall }
import ../rules/walls { Level }
import ./friends

// They're kept apart, so that damage to one costs nothing in the other.
live slot = storage.slot("progress", Progress {})
live my_slot = storage.slot("my-wall", MyWall())

pub live saved = @slot.value
pub live mine = @my_slot.value

pub live venues = Level.all.map(level => Venue.night(level))
  + [Venue.mine]
  + if friends.current is none { [] } else { [Venue.friends] }

// The ninth tab goes if its wall's save is damaged or erased.
pub fn or_last_night(venue: Venue) -> Venue {
  if @venues.has(venue) { venue } else { :night(@saved.level) }
}

// The wall on a tab, and the player's own rig there.
pub fn rigged_wall_at(venue: Venue) -> RiggedWall {
  match venue {
    :night(level) => RiggedWall { wall: level.wall(), rig: @saved.rig_for(level) }
    :mine => @mine.rigged_wall()
    :friends => (friends.current else panic("there's no ninth tab")).rigged_wall()
  }
}

pub fn stars_at(venue: Venue) -> Int {
  match venue {
    :night(level) => @saved.stars(level)
    :mine => @mine.stars()
    :friends => friends.current?.stars else 0
  }
}

pub fn note_venue(venue: Venue) { @slot.change(it => it.open(venue)) }

pub fn note(venue: Venue, wall: Wall, draft: Draft, best: Win?) {
  match venue {
    :night(level) => @slot.change(it => it.keep_rig(level, draft))
    :mine => @my_slot.change(it => it.keep(wall, draft, best))
    :friends => friends.change(wall, visit => visit.keep_rig(draft))
  }
}

pub fn award(venue: Venue, draft: Draft, morning: Night) {
  match venue {
    :night(level) => @slot.change(it => it.award(level, draft, morning))
    :mine => @my_slot.change(it => it.award(morning))
    :friends => friends.change(morning.wall, visit => visit.award(draft, morning))
  }
}
