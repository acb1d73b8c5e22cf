const spot = Spot { x: 300, y: 200 }

fn empty_rig() -> Rig { Rig(Kit { anchors: 3, straps: 4, rings: 2 }, [spot]) }

test "a strap needs two different points that exist" {
  var rig = empty_rig()
  expect rig.tie(:anchor(0), :anchor(0)) fails Refusal.same_point
  expect rig.tie(:anchor(3), :eye(:left)) fails Refusal.no_such_point
  expect rig.tie(:anchor(0), :bag(1)) fails Refusal.no_such_point
  expect rig.tie(:anchor(0), :ring(1)) fails Refusal.no_such_point
  expect rig == empty_rig()
}

test "straps and rings run out, and an untied strap's number is used again" {
  var rig = empty_rig()
  for number in 1..=4 { expect rig.tie(:anchor(0), :eye(:left)) == number }
  expect rig.tie(:anchor(1), :bag(0)) fails Refusal.out_of_straps

  rig.place_ring(1, spot)
  rig.place_ring(2, spot)
  expect rig.place_ring(3, spot) fails Refusal.out_of_rings
  rig.place_ring(2, Spot { x: 0, y: 0 })

  rig.untie(2)
  expect (rig.spare_straps(), rig.spare_rings()) == (1, 1)
  expect rig.tie(:anchor(1), :bag(0)) == 2
}

// Strap 3 hangs from the ring on strap 2, which hangs from the ring on strap 1.
fn cascade() -> Rig {
  var rig = empty_rig()
  rig.place_ring(rig.tie(:anchor(0), :anchor(1)), spot)
  rig.place_ring(rig.tie(:ring(1), :anchor(2)), spot)
  _ = rig.tie(:ring(2), :eye(:left))
  _ = rig.tie(:anchor(2), :bag(0))
  rig
}

test "untying a strap takes off everything that hung from its ring" {
  var rig = cascade()
  rig.untie(1)
  expect rig.straps.keys() == [4]
}

test "removing a ring leaves its own strap" {
  var rig = cascade()
  rig.remove_ring(1)
  expect rig.straps.keys() == [1, 4]
  expect rig.spare_rings() == 2
}
