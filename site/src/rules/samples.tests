// A wall whose measurements make for easy sums. The platform's eyes are at x = 180, 300 and 420.
import random
import ./layout
import ./night { Night }
import ./rig { Point, Rig, Slack, Spot }
import ./wall { Anchor, Bag, Cue, Wall }

pub fn sample_wall(take cues: List<Cue> = [], rating: Int = 50_000) -> Wall {
  Wall {
    title: "Sample",
    platform: Spot { x: 300, y: 300 },
    anchors: [
      Anchor { gear: :bolt, spot: Spot { x: 180, y: 140 }, rating },
      Anchor { gear: :bolt, spot: Spot { x: 420, y: 140 }, rating },
      Anchor { gear: :weak_bolt, spot: Spot { x: 420, y: 100 }, rating },
      Anchor { gear: :bolt, spot: Spot { x: 300, y: 140 }, rating },
    ],
    bags: [Bag { name: "Bag", kilograms: 50, spot: Spot { x: 300, y: 400 } }],
    straps: 8,
    rings: 3,
    cues,
  }
}

pub fn rig_of(ties: [(Point, Point)]) -> Rig {
  var rig = sample_wall().empty_rig()
  for (from, to) in ties { _ = rig.tie(from, to) }
  rig
}

// The platform's right end hangs from the weak bolt, and the bag from `bag_anchor`.
pub fn trusting_rig(bag_anchor: Int = 3) -> Rig {
  rig_of([(:anchor(0), :eye(:left)), (:anchor(2), :eye(:right)), (:anchor(bag_anchor), :bag(0))])
}

pub fn backed_up_rig(slack: Slack, bag_anchor: Int = 3) -> Rig {
  var rig = trusting_rig(bag_anchor)
  rig.set_slack(rig.tie(:anchor(1), :eye(:right)), slack)
  rig
}

pub data Tie { from: u8, to: u8, slack: Slack, ring: Spot? }

pub fn tangle(ties: [Tie]) -> Rig {
  var rig = trusting_rig()
  for tie in ties {
    points = layout.points(rig)
    (from, to) = (points[Int(tie.from) % points.size], points[Int(tie.to) % points.size])
    if from == to or rig.spare_straps() == 0 { continue }
    number = rig.tie(from, to)
    rig.set_slack(number, tie.slack)
    if tie.ring is some(spot) and rig.spare_rings() > 0 { rig.place_ring(number, spot) }
  }

  rig
}

// A rig that uses all of a wall's straps, and holds everything up at dusk.
pub fn any_hung_rig(wall: Wall, edit rng: random.Rng) -> Rig {
  loop {
    var rig = wall.empty_rig()
    for bag in 0..rig.bags.size { rig.place_bag(bag, any_spot(edit rng)) }
    while rig.spare_straps() > 0 {
      points = layout.points(rig)
      (from, to) = (points[rng.below(points.size)], points[rng.below(points.size)])
      if from == to { continue }
      number = rig.tie(from, to)
      rig.set_slack(number, rng.below(91) - 30)
      if rig.spare_rings() > 0 and rng.below(3) == 0 { rig.place_ring(number, any_spot(edit rng)) }
    }

    if layout.untied_loads(rig).is_empty() { return rig }
  }
}

fn any_spot(edit rng: random.Rng) -> Spot { Spot { x: rng.below(601), y: rng.below(601) } }

pub fn whole_night(wall: Wall, rig: Rig) -> Night {
  var night = Night(wall, rig)
  while not night.is_over() { night.advance() }
  night
}
