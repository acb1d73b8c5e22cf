import ./guidebook

// The JSON inside a link to the solution of Rusty Twins, which has four straps and one ring.
fn sound_json() -> Text {
  json.encode(Postcard { level: :pitons, rig: guidebook.solution(:pitons) })
}

fn opened(text: Str) -> Postcard? { Postcard.from_code(codec.base64_url(text)) }

test "a link to any wall's solution reads back the same" {
  level = each(Level.all)
  card = Postcard { level, rig: guidebook.solution(level) }
  expect Postcard.from_code(card.code()) == card
}

test "a link is refused if its rig doesn't fit its wall" {
  (sound, forged) = each(
    (`"pitons"`, `"summit"`),
    (`"anchors":4`, `"anchors":5`),
    (`"straps":4`, `"straps":5`),
    (`"rings":1`, `"rings":2`),
    (`"bags":[`, `"bags":[{"x":1,"y":1},`),
    (`"right"},"slack":0`, `"right"},"slack":0,"ring":{"x":1,"y":1}`),
  )
  text = sound_json().replace(sound, forged)

  // Each of these is a sound rig in itself, so only the wall can refuse it.
  expect json.try_decode<Postcard>(text) is not none
  expect opened(text) is none and opened(sound_json()) is not none
}

test "a link is refused if a strap has a loose end, or is numbered or sized beyond the kit" {
  (sound, forged) = each(
    (`"ring":1`, `"ring":3`),
    (`"anchor":3`, `"anchor":4`),
    (`"anchor":3`, `"anchor":-1`),
    (`"bag":0`, `"bag":1`),
    (`"anchor":1`, `"anchor":0`),
    (`[4,`, `[5,`),
    (`"slack":0`, `"slack":61`),
  )
  expect opened(sound_json().replace(sound, forged)) is none
}
