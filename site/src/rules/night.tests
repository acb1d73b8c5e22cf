import random
import ./rig { Point, Spot, shuffled }
import ./samples {
  Tie, any_hung_rig, backed_up_rig, rig_of, sample_wall, tangle, trusting_rig, whole_night,
}
import ./wall { Bag, Cue }
import ./walls { Level }

const bolt_at_one = Cue { minute: 180, happening: :bolt_goes }

test "on a quiet night, each strap's worst load is its share of the weight" {
  night = whole_night(sample_wall(), trusting_rig())

  // The left end has half of 20 kg, 180/240 of Ada's 60 and 70/240 of Bo's 80.
  for index, kilograms in [78.33, 81.67, 50.0] {
    expect night.strap_peaks[index].load.is_near(kilograms * 9.81, 3.0)
  }

  expect night.stars() == 3 and night.failures.is_empty()
}

test "without a backup, the sleepers and the teapot follow the weak bolt" {
  night = whole_night(sample_wall([bolt_at_one]), trusting_rig())
  expect night.failures.keys() == [2] and night.failures.get(2) == 720
  expect night.sleepers_left is some(left) and 720 < left.frame < 760 and 30.0 < left.tilt < 31.0
  expect night.teapot_left is not none and night.stars() == 0
}

test "the sleepers bail out when the left end is the low one, too" {
  var wall = sample_wall([bolt_at_one])
  wall.anchors[2].spot = Spot { x: 180, y: 100 }
  rig = rig_of([(:anchor(2), :eye(:left)), (:anchor(1), :eye(:right)), (:anchor(3), :bag(0))])
  night = whole_night(wall, rig)
  expect night.sleepers_left is some(left) and 720 < left.frame < 760 and -31.0 < left.tilt < -30.0
  expect night.worst_tilt > 30.0 and night.stars() == 0
}

// Both sleepers are by the end that drops, so the platform's balance moves by 88 cm as they go.
test "the sleepers don't jerk the last strap as they bail out" {
  var wall = sample_wall([
    Cue { minute: 0, happening: :roll(:ada, 100) },
    Cue { minute: 0, happening: :roll(:bo, 100) },
    Cue { minute: 60, happening: :bolt_goes },
  ])
  wall.anchors[0].rating = 1000
  var night = Night(wall, trusting_rig())
  while night.sleepers_left is none { night.advance() }
  load = night.camp.lines[0].webbing.tension
  night.advance()
  expect night.camp.lines[0].webbing.tension.is_near(load, 20.0)

  // The simulation has the empty platform's swing put 0.94 kN on this anchor.
  while not night.is_over() { night.advance() }
  expect night.spared_the_anchors()
}

fn is_teapot_on_platform(frame: Frame) -> Bool {
  axis = Vector.at_angle(frame.platform.angle.to_radians())
  (frame.teapot.position - frame.platform.position).cross(axis).abs() < 0.001
}

test "a platform that swings out from under the teapot is measured as they part" {
  var night = Night(sample_wall([bolt_at_one]), trusting_rig())
  var frames: List<Frame> = [night.picture()]
  while night.teapot_left is none {
    night.advance()
    frames.push(night.picture())
  }

  left = night.teapot_left else panic("the loop has ended")
  last_touch = frames.find_last_where(is_teapot_on_platform) else panic("it began there")
  expect last_touch <= left.frame <= last_touch + 1
  expect frames[last_touch].platform.angle <= left.tilt <= frames[last_touch + 1].platform.angle

  // By the time that it's clear the teapot won't land again, the platform has swung much further.
  expect night.camp.tilt() > left.tilt + 30.0
}

test "the teapot is gone as soon as the platform is cut loose, so even a last frame reports it" {
  var night = Night(sample_wall(rating: 600), trusting_rig())
  night.advance()
  expect night.sleepers_left?.frame == 1 and night.teapot_left is not none
}

test "a slack backup costs the teapot, and a bigger shock than a snug one" {
  snug = whole_night(sample_wall([bolt_at_one]), backed_up_rig(0))
  slack = whole_night(sample_wall([bolt_at_one]), backed_up_rig(60))
  expect (snug.stars(), slack.stars()) == (3, 2)
  expect slack.strap_peaks[3].load > 2.0 * snug.strap_peaks[3].load

  // One end of a 240 cm platform is 60 cm lower, and asin(60 / 240) is 14.5°.
  expect slack.teapot_left is some(left) and left.tilt.is_near(14.5, 1.0)
}

// The model takes the camp's steps itself, so it sees the loads that come between two frames.
test "each worst load is the greatest of any step's, in the frame that it came in" {
  var night = Night(sample_wall([Cue { minute: 1, happening: :bolt_goes }]), backed_up_rig(60))
  var camp = copy night.camp
  var straps = camp.lines.map(line => (line.webbing.tension, 0))
  var anchors = List.filled_by(4, index => (camp.force_on(index).length(), 0))
  for frame in 1..=120 {
    night.advance()
    if frame == 4 { camp.release_weak_bolt() }
    camp.carry(night.poses().map(pose => pose.weight()))
    for _ in 0..8 {
      camp.step()
      for index, edit worst in straps {
        load = camp.lines[index].webbing.tension
        if load > worst.0 { worst = (load, frame) }
      }

      for index, edit worst in anchors {
        load = camp.force_on(index).length()
        if load > worst.0 and camp.holds[index].is_holding() { worst = (load, frame) }
      }
    }

    expect night.strap_peaks.map(peak => (peak.load, peak.frame)) == straps
    expect night.anchor_peaks.map(peak => (peak.load, peak.frame)) == anchors
  }

  expect straps[3].0 > 2000.0
}

test "the weak bolt's own fall isn't its strap's worst load" {
  night = whole_night(sample_wall([bolt_at_one]), backed_up_rig(0))
  expect night.strap_peaks[1].frame < 720
}

test "a bolt that has come out still joins its straps, so a bag can dangle from it" {
  night = whole_night(sample_wall([bolt_at_one]), backed_up_rig(0, bag_anchor: 2))
  expect night.lost_bags.is_empty() and night.picture().bags[0].position.y < 900.0
}

test "a bag that has the weak bolt to itself is lost, and the stars with it" {
  var rig = backed_up_rig(0, bag_anchor: 2)
  rig.untie(2)
  night = whole_night(sample_wall([bolt_at_one]), rig)
  expect night.lost_bags.get(0) == 720 and night.sleepers_left is none and night.stars() == 0
}

test "the weak bolt goes in the first frame of its minute, even the night's first minute" {
  (minute, frame) = each((0, 1), (1, 4), (479, 1916))
  night = whole_night(sample_wall([Cue { minute, happening: :bolt_goes }]), backed_up_rig(0))
  expect night.failures.keys() == [2] and night.failures.get(2) == frame
}

test "a ripped anchor costs a star of its own, though everything stays up" {
  (rating, slack, stars) = each((600, 0, 3), (400, 0, 2), (600, 60, 2), (400, 60, 1))
  var wall = sample_wall([bolt_at_one])
  wall.anchors[3].rating = rating

  // The bag's 491 N are on anchor 3, and anchor 0 is there to catch it.
  var rig = backed_up_rig(slack)
  rig.set_slack(rig.tie(:anchor(0), :bag(0)), 10)
  night = whole_night(wall, rig)
  expect night.kept_everyone() and night.spared_the_anchors() == (rating > 491)
  expect night.stars() == stars
}

// The second bag weighs 196 N, and hangs straight below the weak bolt.
fn two_bag_wall(cues: [Cue]) -> Wall {
  var wall = sample_wall(cues)
  wall.bags.push(Bag { name: "Cake", kilograms: 20, spot: Spot { x: 420, y: 400 } })
  wall
}

fn rig_for_the_first_bag() -> Rig {
  var rig = two_bag_wall([]).empty_rig()
  _ = rig.tie(:anchor(0), :eye(:left))
  _ = rig.tie(:anchor(1), :eye(:right))
  _ = rig.tie(:anchor(3), :bag(0))
  rig
}

test "a second bag has its own weight, is blown by the wind, and can be lost by itself" {
  var rig = rig_for_the_first_bag()
  _ = rig.tie(:anchor(2), :bag(1))
  var night = Night(two_bag_wall([Cue { minute: 0, happening: :gust(60) }, bolt_at_one]), rig)
  expect night.picture().straps[3].webbing.tension.is_near(196.2, 1.0)
  for _ in 0..70 { night.advance() }
  expect night.picture().bags[1].position.x > 425.0

  while not night.is_over() { night.advance() }
  expect night.lost_bags.keys() == [1] and night.lost_bags.get(1) == 720 and night.stars() == 0
}

test "a bag that was never tied is named at dusk, and is lost at once" {
  rig = rig_for_the_first_bag()
  expect layout.untied_loads(rig) == [:bag(1)]
  night = whole_night(two_bag_wall([]), rig)
  expect night.lost_bags.keys() == [1] and night.lost_bags.get(1) == 1 and night.stars() == 0
}

test "when every anchor rips at once, the sleepers go though the platform stays level" {
  night = whole_night(sample_wall(rating: 600), trusting_rig())
  expect night.failures.keys() == [0, 2] and night.lost_bags.is_empty()
  expect night.sleepers_left?.frame == 1 and night.teapot_left is not none
}

test "any tangle keeps the rules, and its numbers stay finite" (ties: List<Tie>, strength: u8) {
  set_time_limit(120s)
  check_rules(ties, 500 + 100 * Int(strength))
}

test "yanking a bolt that's already out doesn't add to its worst load" {
  ringed = Tie { from: 0, to: 1, slack: 0, ring: Spot { x: 0, y: 0 } }
  check_rules([ringed, ringed, Tie { from: 0, to: 37, slack: 0, ring: none }], 900)
}

fn check_rules(ties: [Tie], rating: Int) {
  cues: List<Cue> = [
    Cue { minute: 0, happening: :gust(300) },
    Cue { minute: 5, happening: :bolt_goes },
  ]
  var night = Night(sample_wall(cues, rating), tangle(ties))
  for _ in 0..120 {
    night.advance()
    for strap in night.picture().straps {
      expect 0.0 <= strap.webbing.tension < 100_000.0
      expect strap.route.all(point => point.length() < 10_000.0)
    }
  }

  for index, hold in night.camp.holds {
    expect (hold.grip is :ripped(_)) == (night.anchor_peaks[index].load > F64(rating))
    expect hold.grip != :let_go or index == 2
    home = layout.position(night.wall, night.rig, Point.anchor(index)) / 100.0
    expect not hold.is_holding() or night.camp.bodies[index].center == home
  }
}

test "on any wall and rig, the order of tying changes nothing at dusk or at dawn, to the last bit" {
  set_time_limit(120s)
  level = each(Level.all)
  var rng = random.new(Int(level))
  wall = level.wall()
  for _ in 0..3 {
    rig = any_hung_rig(wall, edit rng)
    twin = shuffled(rig, edit rng)
    expect twin == rig and Night(wall, twin).picture() == Night(wall, rig).picture()
    expect whole_night(wall, twin) == whole_night(wall, rig)
  }
}
