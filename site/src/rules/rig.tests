import random

const spot = Spot { x: 300, y: 200 }

fn empty_rig() -> Rig { Rig(Kit { anchors: 3, straps: 4, rings: 2 }, [spot]) }

// The same rig, as if its straps had been tied in some other order.
pub fn shuffled(rig: Rig, edit rng: random.Rng) -> Rig {
  var numbers = rig.straps.keys()
  rng.shuffle(edit numbers)
  Rig { ..rig, straps: Map.of(numbers, number => (number, rig.straps[number])) }
}

test "a strap needs two different points that exist" {
  var rig = empty_rig()
  expect rig.tie(:anchor(0), :anchor(0)) fails Refusal.same_point
  expect rig.tie(:anchor(3), :eye(:left)) fails Refusal.no_such_point
  expect rig.tie(:anchor(0), :bag(1)) fails Refusal.no_such_point
  expect rig.tie(:anchor(0), :ring(1)) fails Refusal.no_such_point
  expect rig == empty_rig()
}

test "straps and rings run out, and an untied strap's number is used again" {
  var rig = empty_rig()
  for number in 1..=4 { expect rig.tie(:anchor(0), :eye(:left)) == number }
  expect rig.tie(:anchor(1), :bag(0)) fails Refusal.out_of_straps

  rig.place_ring(1, spot)
  rig.place_ring(2, spot)
  expect rig.place_ring(3, spot) fails Refusal.out_of_rings
  rig.place_ring(2, Spot { x: 0, y: 0 })

  rig.untie(2)
  expect (rig.spare_straps(), rig.spare_rings()) == (1, 1)
  expect rig.tie(:anchor(1), :bag(0)) == 2
}

// Strap 3 hangs from the ring on strap 2, which hangs from the ring on strap 1.
fn cascade() -> Rig {
  var rig = empty_rig()
  rig.place_ring(rig.tie(:anchor(0), :anchor(1)), spot)
  rig.place_ring(rig.tie(:ring(1), :anchor(2)), spot)
  _ = rig.tie(:ring(2), :eye(:left))
  _ = rig.tie(:anchor(2), :bag(0))
  rig
}

test "untying a strap takes off everything that hung from its ring" {
  var rig = cascade()
  rig.untie(1)
  expect rig.straps.keys() == [4]
}

test "removing a ring leaves its own strap" {
  var rig = cascade()
  rig.remove_ring(1)
  expect rig.straps.keys() == [1, 4]
  expect rig.spare_rings() == 2
}

test "a move changes one end, and keeps the strap's slack, its ring and what hangs from that" {
  var rig = cascade()
  rig.set_slack(2, 9)
  var expected = copy rig.straps
  rig.move_end(2, :to, :bag(0))
  rig.move_end(2, :from, :eye(:right))
  expected[2] = Strap { from: :eye(:right), to: :bag(0), slack: 9, ring: spot }
  expect rig.straps == expected and rig.straps.keys() == [1, 2, 3, 4]
}

test "a move is refused onto the other end, a point that isn't there, or a ring that hangs from it" {
  var rig = cascade()
  expect rig.move_end(1, :from, :anchor(1)) fails Refusal.same_point
  expect rig.move_end(1, :to, :ring(3)) fails Refusal.no_such_point
  expect rig.move_end(5, :to, :bag(0)) fails Refusal.no_such_strap
  expect rig.move_end(1, each(End.all), :ring(each(1, 2))) fails Refusal.own_ring
  expect rig == cascade()
}

test "an end can be moved to a later strap's ring, and then goes when that does" {
  var rig = cascade()
  rig.move_end(2, :from, :anchor(0))
  rig.move_end(1, :to, :ring(2))
  expect rig.straps.keys() == [1, 2, 3, 4] and rig.is_tieable()
  expect rig.move_end(2, :from, :ring(1)) fails Refusal.own_ring
  rig.untie(2)
  expect rig.straps.keys() == [4]
}

test "an anchor that goes takes its straps and what hung from them, and later anchors move up" {
  rig = cascade().without(:anchor(1))
  expect rig.straps == Map.of_pairs([(4, Strap { from: :anchor(1), to: :bag(0) })])
  expect cascade().without(:anchor(2)).straps.keys() == [1] and not rig.has(:anchor(2))
}

test "a bag that goes leaves the later ones where they were, on their own straps" {
  low = Spot { x: 10, y: 500 }
  var rig = cascade().with_bag(low)
  rig.untie(3)
  rig.set_slack(rig.tie(:bag(1), :ring(2)), 7)
  after = rig.without(:bag(0))
  expect after.bags == [low] and after.straps.keys() == [1, 2, 3]
  expect after.straps[3] == Strap { from: :bag(0), to: :ring(2), slack: 7 }
}

test "gear can't be cut below what's in use, and straps keep their numbers if they can" {
  expect cascade().with_gear(3, 2) is none and cascade().with_gear(4, 1) is none
  var rig = cascade()
  rig.untie(2)
  expect rig.with_gear(4, 1)?.straps == rig.straps
}

test "straps that are numbered afresh hang from the same rings" {
  var rig = cascade()
  rig.untie(1)
  for _ in 0..3 { _ = rig.tie(:anchor(0), :eye(:right)) }
  rig.place_ring(4, spot)
  rig.place_ring(2, spot)
  for number in [1, 3] { rig.untie(number) }
  _ = rig.tie(:ring(4), :ring(2))
  expect rig.with_gear(3, 2)?.straps == Map.of_pairs([
    (1, Strap { from: :anchor(2), to: :bag(0), ring: spot }),
    (2, Strap { from: :anchor(0), to: :eye(:right), ring: spot }),
    (3, Strap { from: :ring(1), to: :ring(2) }),
  ])
}
