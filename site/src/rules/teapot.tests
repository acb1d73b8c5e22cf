fn teapot_after(seconds: Int, degrees: F64) -> Teapot {
  angle = degrees.to_radians()
  platform = Body { center: Vector {}, angle, axis: Vector.at_angle(angle) }
  var teapot = Teapot(platform)
  for _ in 0..seconds * 500 { teapot.step(platform, 0.002) }
  teapot
}

test "the teapot stays where it is on a gentle slope" {
  expect teapot_after(30, each(0.0, 10.0, -10.0)).position.length() < 0.001
}

test "on a steeper one it slides downhill, and off the end" {
  // It gains 9.81 × (sin 15° − 0.18 cos 15°) = 0.833 m/s each second.
  expect teapot_after(1, 15.0).position.length().is_near(0.417, 0.005)
  expect not teapot_after(1, 15.0).has_departed
  expect teapot_after(2, 15.0).has_departed and teapot_after(2, -15.0).position.x < -1.2
}

// At 8° friction has 0.4 m/s² to spare, and this sway of 30 cm each way needs 1.2.
test "a swaying platform loses the teapot on a slope that would otherwise keep it" {
  angle = 8.0.to_radians()
  var platform = Body { center: Vector {}, angle, axis: Vector.at_angle(angle) }
  var teapot = Teapot(platform)
  for step in 0..30 * 500 {
    platform.velocity.x = 0.6 * (2.0 * 0.002 * F64(step)).sin()
    platform.move(0.002)
    teapot.step(platform, 0.002)
  }

  expect teapot.has_departed and not teapot_after(30, 8.0).has_departed
}

test "a teapot that the platform drops away from isn't touching it, until it lands again" {
  var platform = Body { center: Vector {} }
  var teapot = Teapot(platform)
  platform.center.y = 0.2

  // It falls 20 cm in √(2 × 0.2 / 9.81) = 0.202 s.
  for step in 1..=150 {
    teapot.step(platform, 0.002)
    expect teapot.is_touching == (step >= 101) and not teapot.has_departed
  }
}

test "a teapot that has departed falls past the platform" {
  platform = Body { center: Vector {} }
  var teapot = Teapot(platform)
  teapot.depart()
  for _ in 0..100 { teapot.step(platform, 0.002) }
  expect teapot.position.y.is_near(0.198, 0.001) and not teapot.is_touching
}

test "a teapot doesn't stay on a platform that's upside down" {
  expect teapot_after(1, each(100.0, 180.0, -100.0)).has_departed
}

test "an end of the platform that's swung upward throws the teapot" {
  var teapot = Teapot(Body { center: Vector { x: 1.0 } })
  teapot.step(Body { center: Vector {}, spin: -2.0 }, 0.002)
  expect teapot.velocity.y.is_near(-2.0, 0.001)
}
