// A wall whose measurements make for easy sums. The platform's eyes are at x = 180, 300 and 420.
import ./night { Night }
import ./rig { Point, Rig, Spot }
import ./wall { Anchor, Bag, Cue, Wall }

pub fn sample_wall(take cues: List<Cue> = [], rating: Int = 50_000) -> Wall {
  Wall {
    title: "Sample",
    platform: Spot { x: 300, y: 300 },
    anchors: [
      Anchor { gear: :bolt, spot: Spot { x: 180, y: 140 }, rating },
      Anchor { gear: :bolt, spot: Spot { x: 420, y: 140 }, rating },
      Anchor { gear: :weak_bolt, spot: Spot { x: 420, y: 100 }, rating },
      Anchor { gear: :bolt, spot: Spot { x: 300, y: 140 }, rating },
    ],
    bags: [Bag { name: "Bag", kilograms: 50, spot: Spot { x: 300, y: 400 } }],
    straps: 8,
    rings: 3,
    cues,
  }
}

pub fn rig_of(ties: [(Point, Point)]) -> Rig {
  var rig = sample_wall().empty_rig()
  for (from, to) in ties { _ = rig.tie(from, to) }
  rig
}

pub fn whole_night(wall: Wall, rig: Rig) -> Night {
  var night = Night(wall, rig)
  while not night.is_over() { night.advance() }
  night
}
