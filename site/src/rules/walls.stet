// A week of walls, from the easiest to the hardest.
import json { Json }
import ./rig { Spot }
import ./wall { Anchor, Bag, Cue, Gear, Happening, Wall }

pub type Level = slab | pitons | seesaw | embrace | pig | goat | summit
Level is Json

pub fn Level.next(self) -> Level? { Level.all.get(Int(self) + 1) }

pub fn Level.wall(self) -> Wall {
  match self {
    :slab => slab
    :pitons => pitons
    :seesaw => seesaw
    :embrace => embrace
    :pig => pig
    :goat => goat
    :summit => summit
  }
}

fn anchor(gear: Gear, x: Int, y: Int, rating: Int) -> Anchor {
  Anchor { gear, spot: Spot { x, y }, rating }
}

fn bag(name: Str, kilograms: Int, x: Int, y: Int) -> Bag {
  Bag { name, kilograms, spot: Spot { x, y } }
}

fn at(hour: Int, minute: Int, happening: Happening) -> Cue {
  Cue { minute: (hour + 2) % 24 * 60 + minute, happening }
}

const slab = Wall {
  title: "Nursery Slab",
  story: "Bo has hung one end of the bed from the bolt that everyone warned him about.",
  hint: "Back up the weak bolt: tie nut C to the platform's right end.",
  platform: Spot { x: 300, y: 370 },
  anchors: [
    anchor(:bolt, 160, 140, 3000),
    anchor(:weak_bolt, 360, 150, 3000),
    anchor(:nut, 470, 95, 2500),
  ],
  bags: [bag("Snacks", 30, 300, 450)],
  straps: 5,
  cues: [
    at(22, 40, :roll(:ada, -85)),
    at(23, 30, :gust(60)),
    at(0, 40, :tea(:bo, 48)),
    at(2, 30, :bolt_goes),
    at(4, 20, :roll(:bo, 90)),
  ],
}

const pitons = Wall {
  title: "Rusty Twins",
  story: "Neither piton can hold an end of the bed alone, and tonight everyone rolls their way.",
  hint: "Tie A to B, thread a ring onto that strap, and hang the left end from the ring. The lower the ring, the less each piton takes.",
  platform: Spot { x: 300, y: 385 },
  anchors: [
    anchor(:piton, 105, 110, 850),
    anchor(:piton, 225, 70, 850),
    anchor(:weak_bolt, 345, 140, 3000),
    anchor(:nut, 465, 115, 1800),
  ],
  bags: [bag("Water", 40, 300, 460)],
  straps: 4,
  rings: 1,
  cues: [
    at(22, 30, :tea(:bo, 48)),
    at(0, 0, :roll(:ada, -98)),
    at(0, 40, :roll(:bo, -48)),
    at(2, 0, :bolt_goes),
    at(3, 0, :gust(70)),
    at(4, 40, :roll(:bo, 70)),
  ],
}

const seesaw = Wall {
  title: "Tipping Point",
  story: "One good nut could hold it all. But a bed that hangs from one point is a seesaw.",
  hint: "A strap can hold an end down, too. Tie the left end to the shrub, and weigh down the right end with the bag.",
  platform: Spot { x: 320, y: 340 },
  anchors: [
    anchor(:shrub, 270, 510, 900),
    anchor(:nut, 320, 135, 3200),
    anchor(:weak_bolt, 455, 165, 3000),
  ],
  bags: [bag("Anvil", 40, 440, 430)],
  straps: 4,
  rings: 1,
  cues: [
    at(22, 30, :roll(:ada, -98)),
    at(23, 10, :tea(:bo, -48)),
    at(1, 0, :roll(:bo, 30)),
    at(2, 0, :bolt_goes),
    at(3, 0, :roll(:bo, 95)),
    at(4, 0, :roll(:ada, 45)),
  ],
}

const embrace = Wall {
  title: "Wide Embrace",
  story: "The good bolts are far out to the sides, and a flat strap pulls much harder than a steep one.",
  hint: "Longer straps hang steeper. Let out both side straps, and give the shrub the bag.",
  platform: Spot { x: 300, y: 320 },
  anchors: [
    anchor(:bolt, 50, 275, 1400),
    anchor(:shrub, 235, 75, 550),
    anchor(:weak_bolt, 385, 120, 3000),
    anchor(:bolt, 545, 275, 1400),
  ],
  bags: [bag("Books", 40, 235, 480)],
  straps: 4,
  rings: 1,
  cues: [
    at(22, 30, :roll(:bo, 90)),
    at(23, 20, :tea(:ada, -48)),
    at(1, 0, :gust(60)),
    at(2, 40, :bolt_goes),
    at(3, 40, :roll(:ada, -95)),
    at(4, 40, :roll(:bo, 45)),
  ],
}

const pig = Wall {
  title: "Flying Pig",
  story: "The big haul bag weighs more than Bo, and a gale is coming to swing it.",
  hint: "A swinging bag throws its weight from one fixed strap to the other. A sliding ring between D and E keeps them even.",
  platform: Spot { x: 190, y: 360 },
  anchors: [
    anchor(:nut, 65, 130, 1100),
    anchor(:weak_bolt, 175, 90, 3000),
    anchor(:nut, 290, 150, 1100),
    anchor(:piton, 390, 75, 800),
    anchor(:piton, 520, 95, 800),
  ],
  bags: [bag("The Pig", 100, 455, 400)],
  straps: 4,
  rings: 1,
  cues: [
    at(22, 30, :gust(160)),
    at(0, 0, :tea(:ada, -48)),
    at(1, 20, :roll(:bo, 80)),
    at(2, 10, :bolt_goes),
    at(3, 0, :gust(-420)),
    at(5, 0, :roll(:ada, -85)),
  ],
}

const goat = Wall {
  title: "Goat Hour",
  story: "A goat drops in every evening. Luckily, it leaves before the weak bolt does.",
  hint: "The weak bolt is strong until it goes. Let it carry the goat, with a snug backup on D to take over.",
  platform: Spot { x: 290, y: 385 },
  anchors: [
    anchor(:nut, 135, 125, 1500),
    anchor(:shrub, 270, 75, 250),
    anchor(:weak_bolt, 385, 160, 3000),
    anchor(:piton, 480, 85, 1150),
  ],
  bags: [bag("Cabbages", 30, 290, 460)],
  straps: 4,
  rings: 1,
  cues: [
    at(22, 50, :goat_arrives(98)),
    at(23, 40, :tea(:ada, -48)),
    at(1, 10, :goat_leaves),
    at(2, 0, :roll(:ada, -80)),
    at(3, 0, :bolt_goes),
    at(4, 10, :gust(60)),
  ],
}

const summit = Wall {
  title: "Last Resort",
  story: "One night from the top: poor anchors, two bags, a rising wind, and that goat again.",
  hint: "Share each end between two anchors. Leave the weak bolt a little slack, so that it takes the goat and not much else.",
  platform: Spot { x: 300, y: 390 },
  anchors: [
    anchor(:piton, 70, 125, 700),
    anchor(:weak_bolt, 150, 175, 950),
    anchor(:nut, 235, 70, 700),
    anchor(:shrub, 365, 100, 850),
    anchor(:piton, 495, 70, 850),
  ],
  bags: [bag("Tuba", 25, 300, 465), bag("Cake", 15, 420, 470)],
  straps: 7,
  rings: 2,
  cues: [
    at(22, 40, :goat_arrives(-100)),
    at(23, 30, :tea(:bo, 48)),
    at(0, 50, :goat_leaves),
    at(1, 40, :roll(:bo, 95)),
    at(2, 30, :bolt_goes),
    at(3, 20, :gust(90)),
    at(4, 50, :roll(:ada, -40)),
  ],
}
