import ./guidebook

// The JSON inside a link to the solution of Rusty Twins, which has four straps and one ring.
fn sound_json() -> Text {
  json.encode(Postcard { level: :pitons, rig: guidebook.solution(:pitons) })
}

fn opened(text: Str) -> Postcard? { Postcard.from_code(codec.base64_url(text)) }

test "a link to any wall's solution reads back the same" {
  level = each(Level.all)
  card = Postcard { level, rig: guidebook.solution(level) }
  expect Postcard.from_code(card.code()) == card
}

test "a link is refused if its rig doesn't fit its wall" {
  (sound, forged) = each(
    (`"pitons"`, `"summit"`),
    (`"anchors":4`, `"anchors":5`),
    (`"straps":4`, `"straps":5`),
    (`"rings":1`, `"rings":2`),
    (`"bags":[`, `"bags":[{"x":1,"y":1},`),
    (`"right"},"slack":0`, `"right"},"slack":0,"ring":{"x":1,"y":1}`),
  )
  text = sound_json().replace(sound, forged)

  // Each of these is a sound rig in itself, so only the wall can refuse it.
  expect json.try_decode<Postcard>(text) is not none
  expect opened(text) is none and opened(sound_json()) is not none
}

test "a link is refused if a strap has a loose end, or is numbered or sized beyond the kit" {
  (sound, forged) = each(
    (`"ring":1`, `"ring":3`),
    (`"anchor":3`, `"anchor":4`),
    (`"anchor":3`, `"anchor":-1`),
    (`"bag":0`, `"bag":1`),
    (`"anchor":1`, `"anchor":0`),
    (`[4,`, `[5,`),
    (`"slack":0`, `"slack":61`),
  )
  expect opened(sound_json().replace(sound, forged)) is none
}

test "a link is refused if a strap is tied to its own ring" {
  expect opened(sound_json().replace(each(`"anchor":0`, `"anchor":1`), `"ring":1`)) is none
}

// Last Resort has rings on straps 1 and 3. Either of those may hang from the other, but not both.
test "a link is refused if two straps hang from each other's rings" {
  sound = json.encode(Postcard { level: :summit, rig: guidebook.solution(:summit) })
  chain = sound.replace(`"anchor":3`, `"ring":1`)
  expect opened(chain) is not none
  expect opened(chain.replace(`"anchor":0`, `"ring":3`)) is none
}

test "a link keeps the order of tying, in which a low number may hang from a higher one" {
  var rig = guidebook.solution(:summit)
  rig.untie(1)
  expect rig.tie(:ring(3), :eye(:left)) == 1
  card = Postcard { level: :summit, rig }
  expect Postcard.from_code(card.code()) == card
}
