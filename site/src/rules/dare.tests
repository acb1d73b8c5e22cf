import ./guidebook
import ./rigged_wall { RiggedWall }
import ./walls { Level }

fn invitation(level: Level) -> Invitation {
  solved = RiggedWall.copy_of(level, guidebook.solution(level))
  dare = Dare.of(solved.wall, solved.rig) else panic("the guidebook's rig should win")
  Invitation { dare, rig: guidebook.first_rig(level) }
}

fn sound_json() -> Text {
  (wall, guide) = (Level.slab.wall(), guidebook.solution(:slab))
  json.encode(Letter { wall, guide })
}

fn opened(text: Str) -> Invitation? { Invitation.from_code(codec.base64_url(text)) }

test "a copy of any of the seven can be sent, and reads back the same" {
  sent = invitation(each(Level.all))
  expect Invitation.from_code(sent.code()) == sent
}

test "a rig that earns two stars makes no dare" {
  var rig = guidebook.solution(:slab)
  rig.set_slack(4, 50)
  expect stars_for(Level.slab.wall(), rig) == 2 and Dare.of(Level.slab.wall(), rig) is none
}

test "a link is refused if its wall breaks a limit, or its guidebook's rig doesn't fit or win" {
  extra_anchors = `{"gear":"nut","spot":{"x":1,"y":1},"rating":500},`.repeat(300)
  forgeries: List<(Text, Text)> = [
    (`"rating":2500`, `"rating":1000`),
    (`"rating":2500`, `"rating":5050`),
    (`"rating":2500`, `"rating":0`),
    (`"anchors":[`, `"anchors":[` + extra_anchors),
    (`"kilograms":30`, `"kilograms":0`),
    (`"Nursery Slab"`, `""`),
    (`"weak_bolt"`, `"bolt"`),
    (`"bolt_goes"`, `"goat_leaves"`),
    (`"minute":40`, `"minute":400`),
    (`"ada"`, `"goat"`),
    (`-85`, `-9223372036854775808`),
    (`"anchors":3`, `"anchors":4`),
    (`"to":{"bag":0}`, `"to":{"bag":1}`),
    (`"guide":`, `"rig":`),
    (`"guide":`, `"rig":{"kit":{"anchors":9,"straps":5,"rings":0},"bags":[]},"guide":`),
  ]
  (sound, forged) = forgeries[each(0..forgeries.size)]
  expect sound_json().contains(sound) and opened(sound_json().replace(sound, forged)) is none
}

test "a link can't bring in a story, which has no limit" {
  forged = sound_json().replace(`"hint":`, `"story":"Once upon a time","hint":`)
  expect opened(forged)?.dare.wall.story == ""
}

test "a link that's cut off anywhere is refused" {
  code = invitation(:summit).code()
  for size in 0..code.size { expect Invitation.from_code(code[..size]) is none }
}
