// The rig with weight on it, moving under gravity. Units are meters, seconds and newtons.
import ./body { Body, Weight }
import ./hold { Grip, Hold }
import ./layout
import ./line { Fixing, Line }
import ./rig { Point, Rig }
import ./vector { Vector }
import ./wall { Wall }

pub const steps_per_second = 480
const step_seconds = 1.0 / F64(steps_per_second)
const refinements = 3

// The mass of a ring, and of an anchor that has come out.
const hardware_kilograms = 0.5

// The platform's 20 kg, spread so that it turns as a plank does.
const platform_weights: List<Weight> = [
  Weight { kilograms: 10.0, offset: -0.7 },
  Weight { kilograms: 10.0, offset: 0.7 },
]

const air_drag = 0.6

// Heavy drag lowers the camp gently, but leaves it creeping. A lighter one lets it finish.
const lowering_drag = 5.0
const resting_drag = 1.5

// A loose anchor clatters down the rock. In free fall it would crack its strap like a whip, and
// that would be the strap's worst load of the night.
const clatter_drag = 3.0

// The bodies are the anchors, the platform, the bags and the rings, in that order.
pub type Camp {
  pub readonly bodies: List<Body>,
  pub readonly holds: List<Hold>,
  pub readonly lines: List<Line>,
  pub readonly bag_count: Int,
  // The bodies that are tied to the cliff at dusk. The others just fall, and never come to rest.
  tied_bodies: List<Int>,
}
  // Only a step, or the weak bolt's hour, can cost the camp an anchor.
  claim every method except [step, release_weak_bolt] { identical(@holds, old @holds) }
  // Anchors and straps keep their indexes all night.
  claim every method {
    @holds.size == old @holds.size and @lines.size == old @lines.size
  }

pub fn meters(centimeters: Int) -> F64 { F64(centimeters) / 100.0 }

pub fn Camp.new(wall: Wall, rig: Rig, riders: [Weight]) -> Camp {
  claim result.is_on(wall) and every hold in result.holds { hold.is_holding() }

  owners = layout.points(rig).filter(point => point is not :eye(:left | :right))
  tied = layout.tied_points(rig)
  var camp = Camp {
    bodies: owners.map(point => body_at(wall, rig, point)),
    holds: wall.anchors.map(anchor => Hold(F64(anchor.rating), anchor.gear == :weak_bolt)),
    lines: [],
    bag_count: rig.bags.size,
    tied_bodies: List.filled_by(owners.size, body => body).filter(body => tied.has(owners[body])),
  }

  for number, strap in rig.straps {
    fixings = layout.route(rig, number).map(point => fixing_for(point, owners))
    camp.lines.push(Line(number, fixings, meters(layout.length(wall, rig, strap))))
  }

  camp.carry(riders)
  camp
}

// Each anchor has the rating that its wall announces, and only the wall's weak bolt is weak.
pub spec fn Camp.is_on(self, wall: Wall) -> Bool {
  @holds.size == wall.anchors.size and every index, anchor in wall.anchors {
    @holds[index].rating == F64(anchor.rating)
      and @holds[index].is_weak == (anchor.gear == :weak_bolt)
  }
}

fn body_at(wall: Wall, rig: Rig, point: Point) -> Body {
  inverse_mass = match point {
    :anchor(_) | :eye(_) => 0.0
    :bag(index) => 1.0 / F64(wall.bags[index].kilograms)
    :ring(_) => 1.0 / hardware_kilograms
  }

  Body { center: layout.position(wall, rig, point) / 100.0, inverse_mass }
}

// `owners` has a point for each body, and the platform's is its middle eye.
fn fixing_for(point: Point, owners: [Point]) -> Fixing {
  (owner, offset) = match point {
    :eye(eye) => (Point.eye(:middle), meters(eye.offset))
    else => (point, 0.0)
  }

  Fixing { body: owners.find(owner) else panic("a strap's end has no point"), offset }
}

pub fn Camp.platform(self) -> Body { @bodies[@holds.size] }

// The platform's tilt in degrees, which is positive when its right end is lower.
pub fn Camp.tilt(self) -> F64 { @platform().axis.degrees() }

pub fn Camp.bag_body(self, bag: Int) -> Int { @holds.size + 1 + bag }

// The sum of the straps' pulls on a body, in which two that pull opposite ways cancel out.
pub fn Camp.force_on(self, body: Int) -> Vector { total_force(@lines, body) }

fn total_force(lines: [Line], body: Int) -> Vector {
  var force = Vector {}
  for line in lines { force += line.force_on(body) }
  force
}

pub fn Camp.carry(edit self, riders: [Weight]) {
  @bodies[@holds.size].weigh(platform_weights + riders)
}

pub fn Camp.push_bags(edit self, impulse: Vector) {
  for bag in 0..@bag_count { @bodies[@bag_body(bag)].push(impulse) }
}

// Lowers the camp gently onto its straps, and waits up to two minutes for it to hang still. No
// anchor is put to the test until the first `step`.
pub fn Camp.settle(edit self) {
  for half_second in 0..240 {
    drag = if half_second < 16 { lowering_drag } else { resting_drag }

    // One still moment isn't enough, since it may be the turn of a bounce.
    var has_stayed_still = true
    for _ in 0..steps_per_second / 2 {
      @move(drag)
      has_stayed_still = has_stayed_still and @tied_bodies.all(body => @bodies[body].is_still())
    }

    if has_stayed_still { return }
  }
}

pub fn Camp.step(edit self) {
  // An anchor rips out exactly when the force that's shown on it is more than its rating.
  claim every anchor, was in old @holds {
    load = @force_on(anchor).length()
    grip = if was.is_holding() and load > was.rating { Grip.ripped(load) } else { was.grip }
    @holds[anchor].is_same_anchor(was) and identical(@holds[anchor].grip, grip)
  }

  @move(air_drag)
  for anchor in 0..@holds.size {
    load = @force_on(anchor).length()
    @holds[anchor].bear(load)
  }

  @free_failed_anchors()
}

pub fn Camp.release_weak_bolt(edit self) {
  claim identical(@lines, old @lines)
  claim every anchor, was in old @holds {
    grip = if was.is_holding() and was.is_weak { Grip.let_go } else { was.grip }
    @holds[anchor].is_same_anchor(was) and identical(@holds[anchor].grip, grip)
  }

  for edit hold in @holds { hold.let_go_if_weak() }
  @free_failed_anchors()
}

// An anchor that has come out stays tied to its straps, and falls with them.
fn Camp.free_failed_anchors(edit self) {
  for anchor, hold in @holds {
    if hold.is_holding() { continue }
    @bodies[anchor].inverse_mass = 1.0 / hardware_kilograms
    @bodies[anchor].extra_drag = clatter_drag
  }
}

fn Camp.move(edit self, drag: F64) {
  for edit body in @bodies { body.fall(drag, step_seconds) }
  for edit line in @lines { line.begin_step(edit @bodies, step_seconds) }
  for _ in 0..refinements {
    for edit line in @lines { line.refine(edit @bodies, step_seconds) }
  }

  for edit body in @bodies { body.move(step_seconds) }
}
