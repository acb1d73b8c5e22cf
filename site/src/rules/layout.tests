import ./samples { sample_wall }

test "a strap's length is the gap that it crosses, by way of its ring, plus its slack" {
  wall = sample_wall()
  rig = wall.empty_rig()
  expect length(wall, rig, Strap { from: :anchor(3), to: :eye(:left), slack: 15 }) == 215
  bent = Strap { from: :anchor(0), to: :anchor(1), ring: Spot { x: 300, y: 230 }, slack: -10 }
  expect length(wall, rig, bent) == 290
  expect length(wall, rig, Strap { from: :anchor(1), to: :anchor(2), slack: -30 }) == 20
}

test "a load is tied once a chain of straps, rings and the platform reaches an anchor" {
  var rig = sample_wall().empty_rig()
  _ = rig.tie(:bag(0), :eye(:right))
  rig.place_ring(rig.tie(:eye(:left), :eye(:middle)), Spot { x: 200, y: 200 })
  expect untied_loads(rig) == [:eye(:middle), :bag(0)]

  _ = rig.tie(:ring(2), :anchor(1))
  expect untied_loads(rig).is_empty()
  expect not hanging_from(rig, [0, 2, 3]).has(:bag(0))
}

expect spot_near(Vector { x: -80.0, y: 9000.0 }) == Spot { x: 30, y: 510 }
