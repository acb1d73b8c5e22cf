fn tension_of(length: F64, distance: F64, speed: F64 = 0.0) -> F64 {
  var webbing = Webbing(length)
  webbing.reach(distance)
  webbing.respond(speed, 0.0, 0.002)
  webbing.tension
}

test "a strap that's stretched by a twentieth pulls with a kilonewton" {
  expect tension_of(2.0, 2.1).is_near(1000.0, 0.001)
  expect tension_of(0.4, 0.42).is_near(1000.0, 0.001)
}

test "a slack strap carries nothing, however fast its ends are parting" {
  expect tension_of(2.0, 1.999, speed: 50.0) == 0.0
}

test "a strap that's springing back doesn't push" {
  expect tension_of(2.0, 2.01, speed: -50.0) == 0.0
}
