// A wall that a player has set, with a rig that wins it, and the link that carries the two.
import codec
import json { Json }
import ./limits { is_within_limits }
import ./night { Night }
import ./rig { Rig }
import ./wall { Wall }

// No other module can make one, so every wall that's shared or opened has had its night played.
pub type Dare { pub readonly wall: Wall, pub readonly guide: Rig }
  claim is_within_limits(@wall) and @wall.allows(@guide)
  claim stars_for(@wall, @guide) == 3

pub fn Dare.of(wall: Wall, guide: Rig) -> Dare? {
  claim if result is some(dare) { identical(dare.wall, wall) and identical(dare.guide, guide) }
  claim (result is not none)
    == (is_within_limits(wall) and wall.allows(guide) and stars_for(wall, guide) == 3)

  if limits.breach(wall) is not none or not wall.allows(guide) { return none }
  if stars_for(wall, guide) == 3 { Dare { wall, guide } } else { none }
}

fn stars_for(wall: Wall, rig: Rig) -> Int {
  var night = Night(wall, rig)
  while not night.is_over() { night.advance() }
  night.stars()
}

// A friend who passes a wall on sends the rig that they're looking at, too.
pub data Invitation { dare: Dare, rig: Rig? = none }

// What a link says, which may be anything.
data Letter { wall: Wall, guide: Rig, rig: Rig? = none }
Letter is Json { is_saved = true }

pub fn Invitation.code(self) -> Text {
  codec.base64_url(json.encode(Letter { wall: @dare.wall, guide: @dare.guide, rig: @rig }))
}

pub fn Invitation.from_code(code: Str) -> Invitation? {
  claim if result is some(opened) and opened.rig is some(rig) { opened.dare.wall.allows(rig) }

  bytes = try codec.from_base64_exact(code, codec.base64_url_safe)
  letter = try json.try_decode<Letter>(try bytes.utf8())
  dare = try Dare.of(letter.wall, letter.guide)
  if letter.rig is some(rig) and not dare.wall.allows(rig) { return none }
  Invitation { dare, rig: letter.rig }
}
