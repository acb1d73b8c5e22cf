// The rigs that come with the game: the one that each wall begins with, and one that solves it.
import ./rig { Rig, Spot, Strap }
import ./walls { Level }

// The first wall is rigged already, badly, so that there's something to watch at once.
pub fn first_rig(level: Level) -> Rig {
  rig_from(level, if level == :slab { bos_attempt } else { [] })
}

const bos_attempt: List<Strap> = [
  Strap { from: :anchor(0), to: :eye(:left) },
  Strap { from: :anchor(1), to: :eye(:right) },
  Strap { from: :eye(:middle), to: :bag(0) },
]

pub fn solution(level: Level) -> Rig {
  rig_from(level, match level {
    :slab => bos_attempt + [Strap { from: :anchor(2), to: :eye(:right) }]
    :pitons => pitons
    :seesaw => seesaw
    :embrace => embrace
    :pig => pig
    :goat => goat
    :summit => summit
  })
}

const pitons: List<Strap> = [
  Strap { from: :anchor(0), to: :anchor(1), ring: Spot { x: 172, y: 255 } },
  Strap { from: :ring(1), to: :eye(:left) },
  Strap { from: :anchor(3), to: :eye(:right) },
  Strap { from: :eye(:middle), to: :bag(0) },
]

const seesaw: List<Strap> = [
  Strap { from: :anchor(1), to: :eye(:left) },
  Strap { from: :anchor(1), to: :eye(:right) },
  Strap { from: :anchor(0), to: :eye(:left) },
  Strap { from: :eye(:right), to: :bag(0) },
]

const embrace: List<Strap> = [
  Strap { from: :anchor(0), to: :eye(:left), slack: 35 },
  Strap { from: :anchor(3), to: :eye(:right), slack: 35 },
  Strap { from: :anchor(1), to: :bag(0) },
]

const pig: List<Strap> = [
  Strap { from: :anchor(0), to: :eye(:left) },
  Strap { from: :anchor(2), to: :eye(:right) },
  Strap { from: :anchor(3), to: :anchor(4), ring: Spot { x: 455, y: 270 } },
  Strap { from: :ring(3), to: :bag(0) },
]

const goat: List<Strap> = [
  Strap { from: :anchor(0), to: :eye(:left) },
  Strap { from: :anchor(2), to: :eye(:right) },
  Strap { from: :anchor(3), to: :eye(:right), slack: -5 },
  Strap { from: :eye(:middle), to: :bag(0) },
]

const summit: List<Strap> = [
  Strap { from: :anchor(0), to: :anchor(2), ring: Spot { x: 150, y: 310 } },
  Strap { from: :ring(1), to: :eye(:left) },
  Strap { from: :anchor(3), to: :anchor(4), ring: Spot { x: 425, y: 280 } },
  Strap { from: :ring(3), to: :eye(:right) },
  Strap { from: :anchor(1), to: :eye(:left), slack: 5 },
  Strap { from: :eye(:middle), to: :bag(0) },
  Strap { from: :eye(:right), to: :bag(1) },
]

fn rig_from(level: Level, straps: [Strap]) -> Rig {
  var rig = level.wall().empty_rig()
  for strap in straps {
    add(edit rig, strap) catch _ { panic("a rig in the guidebook doesn't fit its wall") }
  }

  rig
}

fn add(edit rig: Rig, strap: Strap) {
  number = rig.tie(strap.from, strap.to)
  rig.set_slack(number, strap.slack)
  if strap.ring is some(spot) { rig.place_ring(number, spot) }
}
