// Each answer here is worked out by hand. The sample's bag weighs 490.5 N.
import ./rig { Spot }
import ./samples { rig_of, sample_wall }

fn settled(rig: Rig, riders: [Weight] = [], rating: Int = 50_000) -> Camp {
  var camp = Camp(sample_wall(rating: rating), rig, riders)
  camp.settle()
  camp
}

fn Camp.tension(self, number: Int) -> F64 { @lines[number - 1].webbing.tension }

test "a bag puts its weight on one strap, and none on a slack backup" {
  var rig = rig_of([(:anchor(3), :bag(0)), (:anchor(0), :bag(0))])
  rig.set_slack(2, 30)
  camp = settled(rig)
  expect camp.tension(1).is_near(490.5, 2.0)
  expect camp.force_on(3).y.is_near(490.5, 2.0)
  expect camp.tension(2) == 0.0 and camp.force_on(0).length() == 0.0
}

test "a strap can't prop up a bag that's above its anchor" {
  var rig = rig_of([(:anchor(3), :bag(0))])
  rig.place_bag(0, Spot { x: 300, y: 40 })
  camp = settled(rig)
  expect camp.bodies[camp.bag_body(0)].center.y.is_near(1.4 + 1.0245, 0.002)
}

// The balance is 2.5 cm off center, so the platform turns slowly, and stops only when it's on end.
test "a platform that hangs by its middle has finished tipping by dusk" {
  sleepers = [Weight { kilograms: 60.0, offset: -0.6 }, Weight { kilograms: 80.0, offset: 0.5 }]
  camp = settled(rig_of([(:anchor(3), :eye(:middle))]), sleepers)
  expect camp.tilt().is_near(90.0, 2.0)
}

test "the platform shares a rider between its ends as a lever does" {
  rig = rig_of([(:anchor(0), :eye(:left)), (:anchor(1), :eye(:right))])
  camp = settled(rig, [Weight { kilograms: 80.0, offset: 0.6 }])
  expect camp.tension(1).is_near((10.0 + 20.0) * 9.81, 2.0)
  expect camp.tension(2).is_near((10.0 + 60.0) * 9.81, 2.0)
}

test "the legs of a wide V each carry more than the whole load" {
  var rig = rig_of([(:anchor(0), :bag(0)), (:anchor(1), :bag(0))])
  rig.place_bag(0, Spot { x: 300, y: 175 })

  // Legs of 125 cm stretch to 129.14 cm, which sags 47.7 cm, and 245.25 × 129.14 / 47.7 is 663.
  camp = settled(rig)
  expect camp.tension(1).is_near(663.0, 3.0) and camp.tension(2).is_near(663.0, 3.0)
}

fn bag_on_ring() -> Rig {
  var rig = rig_of([(:anchor(0), :anchor(2))])
  rig.place_ring(1, Spot { x: 330, y: 300 })
  _ = rig.tie(:ring(1), :bag(0))
  rig
}

test "a ring slides until its anchors are loaded alike, though one is higher" {
  camp = settled(bag_on_ring())
  (left, right) = (camp.force_on(0), camp.force_on(2))
  expect left.x.is_near(-right.x, 2.0)
  expect left.y.is_near(247.7, 2.0) and right.y.is_near(247.7, 2.0)
}

test "when the weak bolt goes, a ring slides to the end of its strap and is caught with a jerk" {
  var camp = settled(bag_on_ring()), worst = 0.0
  camp.release_weak_bolt()
  for _ in 0..2 * steps_per_second {
    camp.step()
    worst = max(worst, camp.force_on(0).length())
  }

  camp.settle()
  expect camp.holds.map(hold => hold.is_holding()) == [true, true, false, true]
  expect worst > 3.0 * 490.5
  expect camp.force_on(0).y.is_near(51.0 * 9.81, 2.0)
}

test "an anchor is judged by the sum of its straps" {
  rig = rig_of([(:anchor(3), :bag(0)), (:bag(0), :anchor(3))])
  (rating, holds) = each((480, false), (500, true))
  var camp = settled(rig, rating: rating)
  camp.step()
  expect camp.holds[3].is_holding() == holds
}

test "an anchor that's pulled two ways is judged by what's left over" {
  // Strap 2 is 5% short of its 1.2 m, so it pulls anchor 3 left with 20 kN × 6 / 114, or 1053 N.
  // With the bag's weight that makes 1161 N, where adding their sizes would make 1543 N.
  var rig = rig_of([(:anchor(3), :bag(0)), (:anchor(3), :anchor(0))])
  rig.set_slack(2, -6)
  (rating, holds) = each((1155, false), (1170, true))
  var camp = settled(rig, rating: rating)
  camp.step()
  expect camp.force_on(3).length().is_near(1161.3, 2.0)
  expect camp.holds.map(hold => hold.is_holding()) == [true, true, true, holds]
}

test "a bag swings with a pendulum's period" {
  var camp = settled(rig_of([(:anchor(3), :bag(0))])), steps = 1
  camp.push_bags(Vector { x: 10.0 })
  camp.step()
  while camp.bodies[camp.bag_body(0)].center.x > 3.0 {
    camp.step()
    steps += 1
  }

  // Half a damped period is π / √(9.81 / 2.664 − 0.3²).
  expect (F64(steps) * step_seconds).is_near(1.657, 0.01)
}
