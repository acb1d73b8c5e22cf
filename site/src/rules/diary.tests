import ./samples { rig_of, sample_wall, whole_night }

test "a weak bolt that's ripped out early isn't said to let go, and nobody is left to make tea" {
  cues: List<Cue> = [
    Cue { minute: 60, happening: :tea(:bo, 48) },
    Cue { minute: 180, happening: :bolt_goes },
  ]
  rig = rig_of([(:anchor(0), :eye(:left)), (:anchor(2), :eye(:right)), (:eye(:middle), :bag(0))])
  morning = whole_night(sample_wall(cues, 600), rig)
  expect headline(morning) == "An early descent"
  expect entries(morning).map(entry => entry.text) == [
    "Bolt A rips out, pulled past 0.60 kN",
    "Weak bolt C rips out, pulled past 0.60 kN",
    "Farewell, Bag",
    "Ada and Bo take to their parachutes",
    "The teapot departs at 1°",
  ]
}
