test "an anchor that goes takes its straps and what hung from them, and later anchors move up" {
  rig = cascade().without(:anchor(1))
  expect rig.straps == Map.of_pairs([(4, Strap { from: :anchor(1), to: :bag(0) })])
  expect cascade().without(:anchor(2)).straps.keys() == [1] and not rig.has(:anchor(2))
}

test "a bag that goes leaves the later ones where they were, on their own straps" {
  low = Spot { x: 10, y: 500 }
  var rig = cascade().with_bag(low)
  rig.untie(3)
  rig.set_slack(rig.tie(:bag(1), :ring(2)), 7)
  after = rig.without(:bag(0))
  expect after.bags == [low] and after.straps.keys() == [1, 2, 3]
  expect after.straps[3] == Strap { from: :bag(0), to: :ring(2), slack: 7 }
}

test "gear can't be cut below what's in use, and straps keep their numbers if they can" {
  expect cascade().with_gear(3, 2) is none and cascade().with_gear(4, 1) is none
  var rig = cascade()
  rig.untie(2)
  expect rig.with_gear(4, 1)?.straps == rig.straps
}

test "straps that are numbered afresh hang from the same rings" {
  var rig = cascade()
  rig.untie(1)
  for _ in 0..3 { _ = rig.tie(:anchor(0), :eye(:right)) }
  rig.place_ring(4, spot)
  rig.place_ring(2, spot)
  for number in [1, 3] { rig.untie(number) }
  _ = rig.tie(:ring(4), :ring(2))
  expect rig.with_gear(3, 2)?.straps == Map.of_pairs([
    (1, Strap { from: :anchor(2), to: :bag(0), ring: spot }),
    (2, Strap { from: :anchor(0), to: :eye(:right), ring: spot }),
    (3, Strap { from: :ring(1), to: :ring(2) }),
  ])
}
