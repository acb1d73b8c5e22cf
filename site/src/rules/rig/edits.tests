test "a strap needs two different points that exist" {
  var rig = empty_rig()
  expect rig.tie(:anchor(0), :anchor(0)) fails Refusal.same_point
  expect rig.tie(:anchor(3), :eye(:left)) fails Refusal.no_such_point
  expect rig.tie(:anchor(0), :bag(1)) fails Refusal.no_such_point
  expect rig.tie(:anchor(0), :ring(1)) fails Refusal.no_such_point
  expect rig == empty_rig()
}

test "straps and rings run out, and an untied strap's number is used again" {
  var rig = empty_rig()
  for number in 1..=4 { expect rig.tie(:anchor(0), :eye(:left)) == number }
  expect rig.tie(:anchor(1), :bag(0)) fails Refusal.out_of_straps

  rig.place_ring(1, spot)
  rig.place_ring(2, spot)
  expect rig.place_ring(3, spot) fails Refusal.out_of_rings
  rig.place_ring(2, Spot { x: 0, y: 0 })

  rig.untie(2)
  expect (rig.spare_straps(), rig.spare_rings()) == (1, 1)
  expect rig.tie(:anchor(1), :bag(0)) == 2
}

test "untying a strap takes off everything that hung from its ring" {
  var rig = cascade()
  rig.untie(1)
  expect rig.straps.keys() == [4]
}

test "removing a ring leaves its own strap" {
  var rig = cascade()
  rig.remove_ring(1)
  expect rig.straps.keys() == [1, 4]
  expect rig.spare_rings() == 2
}

test "a move changes one end, and keeps the strap's slack, its ring and what hangs from that" {
  var rig = cascade()
  rig.set_slack(2, 9)
  var expected = copy rig.straps
  rig.move_end(2, :to, :bag(0))
  rig.move_end(2, :from, :eye(:right))
  expected[2] = Strap { from: :eye(:right), to: :bag(0), slack: 9, ring: spot }
  expect rig.straps == expected and rig.straps.keys() == [1, 2, 3, 4]
}

test "a move is refused onto the other end, a point that isn't there, or a ring that hangs from it" {
  var rig = cascade()
  expect rig.move_end(1, :from, :anchor(1)) fails Refusal.same_point
  expect rig.move_end(1, :to, :ring(3)) fails Refusal.no_such_point
  expect rig.move_end(5, :to, :bag(0)) fails Refusal.no_such_strap
  expect rig.move_end(1, each(End.all), :ring(each(1, 2))) fails Refusal.own_ring
  expect rig == cascade()
}

test "an end can be moved to a later strap's ring, and then goes when that does" {
  var rig = cascade()
  rig.move_end(2, :from, :anchor(0))
  rig.move_end(1, :to, :ring(2))
  expect rig.straps.keys() == [1, 2, 3, 4] and is_loop_free(rig.straps)
  expect rig.move_end(2, :from, :ring(1)) fails Refusal.own_ring
  rig.untie(2)
  expect rig.straps.keys() == [4]
}
