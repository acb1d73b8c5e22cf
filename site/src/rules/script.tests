const cues: List<Cue> = [
  Cue { minute: 30, happening: :roll(:bo, -10) },
  Cue { minute: 60, happening: :tea(:ada, -40) },
  Cue { minute: 100, happening: :goat_arrives(90) },
  Cue { minute: 150, happening: :goat_leaves },
  Cue { minute: 200, happening: :gust(100) },
]

test "a sleeper rolls from one place to the next, and stays there" {
  expect poses_at(cues, 29.0)[1] == Pose { rider: :bo, place: 50.0 }
  halfway = poses_at(cues, 40.0)[1]
  expect halfway.place.is_near(20.0, 0.001) and halfway.turn.is_near(-0.5, 0.001)
  expect poses_at(cues, 479.0)[1] == Pose { rider: :bo, place: -10.0 }
}

test "whoever makes tea rolls over to it, brews and goes back to sleep" {
  activities = [59.0, 61.0, 81.0, 131.0].map(minute => poses_at(cues, minute)[0].activity)
  expect activities == [:asleep, :rolling, :brewing, :asleep]
}

test "the goat weighs on the platform only during its visit" {
  totals = [99.0, 100.0, 150.0].map(at => poses_at(cues, at).sum(pose => pose.weight().kilograms))
  expect totals == [140.0, 210.0, 140.0]
}

test "a gust blows one way and then the other, and dies away" {
  expect wind_at(cues, 199.0) == 0.0 and wind_at(cues, 271.0) == 0.0
  expect wind_at(cues, 226.25).is_near(-92.4, 0.1) and wind_at(cues, 243.75).is_near(92.4, 0.1)
}
