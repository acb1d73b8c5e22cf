// A wall with its rig, and the changes that a player can make to the wall while the rig stays tied.
import ./layout
import ./limits { Breach, anchor_area, is_within_limits, platform_area }
import ./rig { Point, Rig, Spot }
import ./vector { Vector }
import ./wall { Anchor, Bag, Cue, Gear, Wall }
import ./walls { Level }

pub data RiggedWall { wall: Wall, rig: Rig }

// Anchors and bags go by their index. An event is changed by taking it out and putting another in.
pub type Change =
  | title(Text)
  | hint(Text)
  | move_platform(Spot)
  | add_anchor
  | move_anchor(index: Int, spot: Spot)
  | kind(index: Int, gear: Gear)
  | rating(index: Int, newtons: Int)
  | remove_anchor(index: Int)
  | add_bag
  | name(index: Int, name: Text)
  | weight(index: Int, kilograms: Int)
  | remove_bag(index: Int)
  | straps(Int)
  | rings(Int)
  | forecast(removed: Cue?, added: Cue?)

// The story is left behind, since a player couldn't keep it true.
pub fn RiggedWall.copy_of(level: Level, take rig: Rig) -> RiggedWall {
  RiggedWall { wall: Wall { ..level.wall(), story: "" }, rig }
}

pub fn RiggedWall.after(self, change: Change) -> RiggedWall {
  // No change gets past a limit, or leaves a rig that the wall doesn't allow.
  claim if succeeds { is_within_limits(result.wall) }
  claim if succeeds and @wall.allows(@rig) returns true {
    if result.wall.allows(result.rig) returns is_allowed { is_allowed }
  }

  // Nor does one move a strap's end. Rig says more about removals and cuts.
  claim if succeeds {
    match change {
      :remove_anchor(_) | :remove_bag(_) => every number, strap in result.rig.straps {
        @rig.straps.get(number) is some(was)
          and strap.slack == was.slack
          and is_same_thing(result.wall, strap.from, @wall, was.from)
          and is_same_thing(result.wall, strap.to, @wall, was.to)
      }
      :straps(_) | :rings(_) => result.rig.has_the_straps_of(@rig)
      else => identical(result.rig.straps, @rig.straps)
    }
  }

  // A removal unties no more than Rig says it does.
  claim if succeeds and change is :remove_anchor(index) {
    result.rig == @rig.without(:anchor(index))
  }

  claim if succeeds and change is :remove_bag(index) { result.rig == @rig.without(:bag(index)) }

  wall = @wall_after(change)
  if limits.breach(wall) is some(breach) { fail breach }
  RiggedWall { rig: @rig_after(change, wall), wall }
}

// Moves an anchor, or else the platform, which its middle eye stands for.
pub fn move(point: Point, spot: Spot) -> Change {
  if point is :anchor(index) { :move_anchor(index, spot) } else { :move_platform(spot) }
}

// Takes an anchor or the platform as near to the pointer as the limits allow, on a straight line.
pub fn RiggedWall.dragged(self, point: Point, pointer: Vector) -> RiggedWall {
  area = if point is :anchor(_) { anchor_area } else { platform_area }
  (here, there) = (layout.position(@wall, @rig, point), area.nearest(pointer))
  steps = distance(there, here) + 1
  for step in 0..steps {
    spot = area.nearest(layout.vector_of(there).toward(here, F64(step) / F64(steps)))
    return @after(move(point, spot)) catch _ { continue }
  }

  self
}

// Whether two points are the same anchor or bag, whatever its index is on each wall.
spec fn is_same_thing(wall: Wall, point: Point, before: Wall, was: Point) -> Bool {
  match (point, was) {
    (:anchor(index), :anchor(old_index)) => wall.anchors.get(index) == before.anchors.get(old_index)
    (:bag(index), :bag(old_index)) => wall.bags.get(index) == before.bags.get(old_index)
    else => point == was
  }
}

fn RiggedWall.wall_after(self, change: Change) -> Wall {
  var wall = @wall
  match change {
    :title(title) => wall.title = title
    :hint(hint) => wall.hint = hint
    :move_platform(spot) => wall.platform = spot
    :add_anchor => wall.anchors.push(Anchor { gear: :bolt, spot: @free_spot(-250.0), rating: 2000 })
    :move_anchor(index, spot) => wall.anchors[index].spot = spot
    :kind(index, gear) => wall.anchors[index].gear = gear
    :rating(index, newtons) => {
      if newtons <= 0 { fail Breach.rating }
      wall.anchors[index].rating = newtons
    }
    :remove_anchor(index) => _ = wall.anchors.remove(index)
    :add_bag => wall.bags.push(Bag { name: @free_name(), kilograms: 20, spot: @free_spot(80.0) })
    :name(index, name) => wall.bags[index].name = name
    :weight(index, kilograms) => wall.bags[index].kilograms = kilograms
    :remove_bag(index) => _ = wall.bags.remove(index)
    :straps(count) => wall.straps = u8.of(count) else fail Breach.strap_count
    :rings(count) => wall.rings = u8.of(count) else fail Breach.ring_count
    :forecast(removed, added) => {
      // An event keeps its turn among others of the same minute, or that would count as a change.
      at = (if removed is some(cue) { wall.cues.find(cue) } else { none }) else wall.cues.size
      if at < wall.cues.size { _ = wall.cues.remove(at) }
      if added is some(cue) { wall.cues.insert(at, cue) }
      wall.cues.sort_by(cue => cue.minute)
    }
  }

  wall
}

fn RiggedWall.rig_after(self, change: Change, wall: Wall) -> Rig {
  match change {
    :add_anchor => @rig.with_anchor()
    :remove_anchor(index) => @rig.without(:anchor(index))
    :add_bag => @rig.with_bag(wall.bags[@wall.bags.size].spot)
    :remove_bag(index) => @rig.without(:bag(index))
    :straps(_) => @rig.with_gear(wall.straps, wall.rings) else fail Breach.straps_in_use
    :rings(_) => @rig.with_gear(wall.straps, wall.rings) else fail Breach.rings_in_use
    else => @rig
  }
}

fn RiggedWall.free_name(self) -> Text {
  var number = @wall.bags.size + 1
  while @wall.bags.any(bag => bag.name == "Bag {number}") { number += 1 }
  "Bag {number}"
}

// A spot with room round it, near the place that's `drop` below the platform. These are 25 spots
// that are over a meter apart, and a wall has fewer points, so one is always 50 cm clear of them
// all.
fn RiggedWall.free_spot(self, drop: F64) -> Spot {
  wanted = layout.vector_of(@wall.platform) + Vector { y: drop }
  taken = layout.points(@rig).map(point => layout.position(@wall, @rig, point))
    + @wall.bags.map(bag => layout.vector_of(bag.spot))
  spots = List.filled_by(25, at => Spot { x: 70 + at % 5 * 115, y: 80 + at / 5 * 105 })
  spots.min_by(spot => {
    room = taken.map(place => distance(spot, place)).min() else panic("there's always a platform")
    (-min(room, 85), distance(spot, wanted))
  }) else panic("there are 25 spots")
}

fn distance(spot: Spot, place: Vector) -> Int {
  (layout.vector_of(spot) - place).length().to_int_clamped()
}
