// A wall is one puzzle: its anchors, what has to hang from them, and what the night will bring.
import json { Json }
import ./rig { Kit, Rig, Spot, has_no_loop, is_loop_free }

pub table Gear | label: Str {
  bolt         | "bolt"
  piton        | "piton"
  nut          | "nut"
  shrub        | "shrub"
  weak_bolt    | "weak bolt"
}

// The rating is in newtons.
pub data Anchor { gear: Gear, spot: Spot, rating: Int } where rating > 0
pub data Bag { name: Text, kilograms: Int, spot: Spot }

// The creatures that ride on the platform. A bed is so many centimeters right of its middle.
pub table Rider | label: Str | kilograms: Int | bed: Int {
  ada           | "Ada"      | 60             | -60
  bo            | "Bo"       | 80             | 50
  goat          | "The goat" | 70             | 0
}

// Places are centimeters right of the platform's middle, and a gust is in newtons on each bag.
pub type Happening =
  | roll(rider: Rider, place: Int)
  | tea(rider: Rider, place: Int)
  | gust(newtons: Int)
  | goat_arrives(place: Int)
  | goat_leaves
  | bolt_goes

// The night runs from 22:00 to 06:00.
pub const night_minutes = 480

pub data Cue { minute: Int, happening: Happening } where 0 <= minute < night_minutes

pub data Wall {
  title: Text,
  story: Text = "",
  hint: Text = "",
  platform: Spot,
  anchors: List<Anchor>,
  bags: List<Bag> = [],
  straps: u8,
  rings: u8 = 0,
  cues: List<Cue> = [],
}

// Only a wall that a player has set is saved or sent, and it has no story.
Wall is Json { skip story }
Anchor is Json
Gear is Json
Bag is Json
Cue is Json
Happening is Json
Rider is Json

// Whether two walls differ in nothing but their words, so that stars on one are stars on the other.
pub fn Wall.plays_like(self, other: Wall) -> Bool {
  claim result
    == (@platform == other.platform
      and @anchors == other.anchors
      and @straps == other.straps
      and @rings == other.rings
      and @cues == other.cues
      and @bags.size == other.bags.size
      and every index, bag in @bags {
        bag.kilograms == other.bags[index].kilograms and bag.spot == other.bags[index].spot
      })

  @without_words() == other.without_words()
}

fn Wall.without_words(self) -> Wall {
  Wall { ..self, title: "", story: "", hint: "", bags: @bags.map(bag => Bag { ..bag, name: "" }) }
}

pub fn Wall.empty_rig(self) -> Rig {
  // Every edit keeps what `allows` asks for, so this covers any rig that a player goes on to tie.
  claim @allows(result)

  Rig(
    Kit { anchors: u8(@anchors.size), straps: @straps, rings: @rings },
    @bags.map(bag => bag.spot),
  )
}

// Whether a player could have tied a rig with this wall's anchors, bags and gear.
pub fn Wall.allows(self, rig: Rig) -> Bool {
  // An allowed rig has no more straps or rings than the wall, and is tied only to what's there.
  claim if result { rig.straps.size <= @straps }
  claim if result {
    rig.straps.count((_, strap) => strap.ring is not none) <= @rings
  }

  claim if result {
    every index: Int { rig.has(:anchor(index)) == (0 <= index < @anchors.size) }
  }

  claim if result {
    every index: Int { rig.has(:bag(index)) == (0 <= index < @bags.size) }
  }

  // No strap hangs from its own ring, even by way of other straps.
  claim if result { has_no_loop(rig.straps) }

  proof pigeonhole_in_range(rig.straps.keys(), number => number, 1, Int(rig.kit.straps) + 1)
  rig.kit == @empty_rig().kit
    and rig.bags.size == @bags.size
    and rig.spare_rings() >= 0
    and is_loop_free(rig.straps)
}

// Sets aside a saved rig that this wall doesn't allow.
pub fn Wall.rig_or_empty(self, saved: Rig) -> Rig {
  claim if @allows(result) returns is_allowed { is_allowed }
  claim if @allows(saved) { identical(result, saved) }

  if @allows(saved) { saved } else { @empty_rig() }
}

// A rig that isn't allowed is set aside when it's next read, so no edit may lead to one.
pub proof fn edits_keep_a_rig_allowed(wall: Wall, before: Rig, after: Rig) {
  require wall.allows(before)

  // This is what Rig claims of every edit.
  require after.kit == before.kit and after.bags.size == before.bags.size
  require if before.spare_rings() >= 0 { after.spare_rings() >= 0 }
  require if has_no_loop(before.straps) { has_no_loop(after.straps) }
  claim if wall.allows(after) returns is_allowed { is_allowed }
}
