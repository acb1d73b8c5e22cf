// Each wall can be solved, and goes wrong in the way that its story and its hint say.
import ./samples { whole_night }

fn stars(level: Level, rig: Rig) -> Int { whole_night(level.wall(), rig).stars() }

test "every wall's solution earns three stars" {
  level = each(Level.all)
  expect stars(level, solution(level)) == 3
}

test "every night has a roll, tea, and one weak bolt that goes once" {
  wall = each(Level.all).wall()
  expect wall.anchors.count(anchor => anchor.gear == :weak_bolt) == 1
  expect wall.cues.count(cue => cue.happening == :bolt_goes) == 1
  expect wall.cues.any(cue => cue.happening is :tea(_, _))
  expect wall.cues.any(cue => cue.happening is :roll(_, _))
  for index in 1..wall.cues.size {
    expect wall.cues[index].minute >= wall.cues[index - 1].minute + 40
  }
}

test "Bo's own attempt drops the sleepers" { expect stars(:slab, first_rig(:slab)) == 0 }

test "neither piton holds an end alone" {
  direct = Strap { from: :anchor(each(0, 1)), to: :eye(:left) }
  expect stars(:pitons, rig_from(:pitons, [direct, pitons[2], pitons[3]])) == 0
}

test "without its guy line, the seesaw loses the teapot" {
  var rig = solution(:seesaw)
  rig.untie(3)
  expect whole_night(Level.seesaw.wall(), rig).teapot_left is not none
}

test "flat straps rip out the wide bolts" {
  var rig = solution(:embrace)
  for number in [1, 2] { rig.set_slack(number, 0) }
  expect stars(:embrace, rig) == 0
}

test "two fixed straps don't hold the pig, at any height" {
  vee = [Strap { from: :anchor(3), to: :bag(0) }, Strap { from: :anchor(4), to: :bag(0) }]
  var rig = rig_from(:pig, pig[..2] + vee)
  rig.place_bag(0, Spot { x: 455, y: each(150, 200, 300, 400, 500) })
  expect stars(:pig, rig) == 0
}

test "the goat can't be carried without the weak bolt" {
  (level, bolts_strap) = each((Level.goat, 2), (Level.summit, 5))
  var rig = solution(level)
  rig.untie(bolts_strap)
  expect stars(level, rig) == 0
}
