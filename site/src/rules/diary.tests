import ./samples { backed_up_rig, rig_of, sample_wall, trusting_rig, whole_night }
import ./wall { Happening }

test "a weak bolt that's ripped out early isn't said to let go, and nobody is left to make tea" {
  cues: List<Cue> = [
    Cue { minute: 60, happening: :tea(:bo, 48) },
    Cue { minute: 180, happening: :bolt_goes },
  ]
  rig = rig_of([(:anchor(0), :eye(:left)), (:anchor(2), :eye(:right)), (:eye(:middle), :bag(0))])
  morning = whole_night(sample_wall(cues, 600), rig)
  expect headline(morning) == "An early descent"
  expect entries(morning).map(entry => entry.text) == [
    "Bolt A rips out, pulled past 0.60 kN",
    "Weak bolt C rips out, pulled past 0.60 kN",
    "Farewell, Bag",
    "Ada and Bo take to their parachutes",
    "The teapot departs at 1°",
  ]
}

test "the log is in order of time, and gives the teapot's own angle" {
  cues: List<Cue> = [
    Cue { minute: 60, happening: :bolt_goes },
    Cue { minute: 120, happening: :roll(:ada, -40) },
  ]
  expect entries(whole_night(sample_wall(cues), backed_up_rig(0)))
      .map(entry => (entry.frame, copy entry.text))
    == [(240, "Weak bolt C lets go"), (480, "Ada rolls to the left")]

  // With no backup the sleepers go at 30°. The teapot's 45° was read from the simulation.
  expect entries(whole_night(sample_wall(cues), trusting_rig())).map(entry => entry.text)
    == ["Weak bolt C lets go", "Ada and Bo take to their parachutes", "The teapot departs at 45°"]
}

test "a gust isn't said to swing luggage that has already fallen" {
  cues: List<Cue> = [
    Cue { minute: 60, happening: :bolt_goes },
    Cue { minute: 120, happening: :gust(60) },
  ]
  var rig = backed_up_rig(0, bag_anchor: 2)
  rig.untie(2)
  expect entries(whole_night(sample_wall(cues), rig)).map(entry => entry.text)
    == ["Weak bolt C lets go", "Farewell, Bag"]
}

test "something that was forecast is logged exactly when it makes a difference to the camp" {
  happening = each(Happening.gust(60), :roll(:ada, -98), :tea(:bo, -48), :goat_arrives(98))
  var rig = backed_up_rig(0, bag_anchor: each(2, 3))

  // These leave the platform's right end on the weak bolt, on its backup, or on both.
  for number in each([2], [4], List<Int>()) { rig.untie(number) }
  cues: List<Cue> = [Cue { minute: 60, happening: :bolt_goes }, Cue { minute: 400, happening }]
  (with_it, without) =
    (whole_night(sample_wall(cues), rig), whole_night(sample_wall(cues[..1]), rig))

  // Whatever has fallen is more than 20 m down by then.
  in_sight = with_it.camp.bodies.filter(body => body.center.y < 20.0)
  has_mattered = in_sight != without.camp.bodies.filter(body => body.center.y < 20.0)
  expect entries(with_it).any(entry => entry.text == words.forecast(happening)) == has_mattered
}

test "the headline names what was lost" {
  (rating, slack, bag_anchor, expected) = each(
    (600, 0, 0, "Slept like logs"),
    (600, 60, 0, "No tea this morning"),
    (400, 0, 0, "A close shave"),
    (400, 60, 0, "Alive, at least"),
    (400, 0, 3, "Traveling light"),
  )
  var wall = sample_wall([Cue { minute: 180, happening: :bolt_goes }])
  wall.anchors[3].rating = rating

  // The bag's 491 N are on anchor 3, and this strap is its backup.
  var rig = backed_up_rig(slack)
  rig.set_slack(rig.tie(:anchor(bag_anchor), :bag(0)), 10)
  expect headline(whole_night(wall, rig)) == expected
}
