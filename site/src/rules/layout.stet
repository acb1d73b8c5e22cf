// Where everything is in the plan, before any weight is on it. Units are centimeters.
import ./rig { Eye, Point, Rig, Spot, Strap, wall_height, wall_width }
import ./vector { Vector }
import ./wall { Wall }

pub const shortest_strap = 20

pub fn vector_of(spot: Spot) -> Vector { Vector { x: F64(spot.x), y: F64(spot.y) } }

const middle_of_wall = Spot { x: wall_width / 2, y: wall_height / 2 }

// The nearest spot that leaves room to draw a ring or a bag. A link can put one further out, so a
// drag may go as far as its `start`, or the ring or the bag would jump.
pub fn spot_near(position: Vector, start: Spot = middle_of_wall) -> Spot {
  Spot {
    x: position.x.round().to_int_clamped(min(30, start.x), max(wall_width - 50, start.x)),
    y: position.y.round().to_int_clamped(min(30, start.y), max(wall_height - 90, start.y)),
  }
}

pub fn position(wall: Wall, rig: Rig, point: Point) -> Vector {
  match point {
    :anchor(index) => vector_of(wall.anchors[index].spot)
    :eye(eye) => vector_of(wall.platform) + Vector { x: F64(eye.offset) }
    :bag(index) => vector_of(rig.bags[index])
    :ring(number) => vector_of(rig.straps.get(number)?.ring else panic("there's no such ring"))
  }
}

pub fn points(rig: Rig) -> List<Point> {
  // These are what's drawn and simulated, and each point that a strap can be on is here just once.
  claim every point: Point { result.has(point) == rig.has(point) }
  claim are_distinct(result)

  var found = List.filled_by(Int(rig.kit.anchors), index => Point.anchor(index))
  found.extend([:eye(:left), :eye(:middle), :eye(:right)])
  found.append(List.filled_by(rig.bags.size, index => Point.bag(index)))

  for number, strap in rig.straps {
    invariant every point: Point {
      found.has(point) == (rig.has(point) and not (point is :ring(ring) and _rest.has(ring)))
    }

    if strap.ring is not none { found.push(:ring(number)) }
  }

  found
}

spec fn are_distinct(points: [Point]) -> Bool {
  every later in 0..points.size {
    every earlier in 0..later { points[earlier] != points[later] }
  }
}

// A strap's ends, with its ring between them if it has one.
pub fn route(rig: Rig, number: Int) -> List<Point> {
  strap = rig.straps.get(number) else panic("there's no such strap")
  if strap.ring is none { [strap.from, strap.to] } else { [strap.from, :ring(number), strap.to] }
}

// The distance that a strap crosses, by way of its ring.
pub fn span(wall: Wall, rig: Rig, strap: Strap) -> Int {
  (from, to) = (position(wall, rig, strap.from), position(wall, rig, strap.to))
  bend = strap.ring.map(spot => vector_of(spot)) else from
  ((bend - from).length() + (to - bend).length()).round().to_int_clamped()
}

pub fn length(wall: Wall, rig: Rig, strap: Strap) -> Int {
  max(shortest_strap, span(wall, rig, strap) + strap.slack)
}

// The points that a chain of straps joins to one of these anchors.
pub fn hanging_from(rig: Rig, anchors: [Int]) -> Set<Point> {
  // Each group's points are joined to each other, by the platform or by a strap.
  var groups: List<List<Point>> = [Eye.all.map(eye => Point.eye(eye))]
  for number, strap in rig.straps { groups.push([strap.from, strap.to, :ring(number)]) }

  var held = Set.of(anchors.map(index => Point.anchor(index)))
  while groups.find_where(group => group.any(point => held.has(point))) is some(index) {
    for point in groups.remove(index) { held.add(point) }
  }

  held
}

// The points that are tied to the cliff while every anchor holds.
pub fn tied_points(rig: Rig) -> Set<Point> {
  hanging_from(rig, List.filled_by(Int(rig.kit.anchors), index => index))
}

// What isn't tied to the cliff yet. The middle eye stands for the platform.
pub fn untied_loads(rig: Rig) -> List<Point> {
  held = tied_points(rig)
  points(rig).filter(point => (point is :eye(:middle) | :bag(_)) and not held.has(point))
}
