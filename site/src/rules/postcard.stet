// A rig written as text that fits in a link, to send to a friend.
import codec
import json { Json }
import ./rig { Rig }
import ./walls { Level }

pub data Postcard { level: Level, rig: Rig }
Postcard is Json { is_saved = true }

pub fn Postcard.code(self) -> Text { codec.base64_url(json.encode(self)) }

pub fn Postcard.from_code(code: Str) -> Postcard? {
  // Anyone can write a link, but it can't bring in gear that the wall doesn't have.
  claim if result is some(card) { card.level.wall().allows(card.rig) }

  bytes = try codec.from_base64_exact(code, codec.base64_url_safe)
  card = try json.try_decode<Postcard>(try bytes.utf8())
  if card.level.wall().allows(card.rig) { card } else { none }
}
