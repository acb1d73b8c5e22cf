// Checks each step of the camp against the brief and Newton's laws. This works from the rig and
// from where things are, and shares none of the camp's sums.
import ./body { Weight }
import ./camp { Camp }
import ./layout
import ./rig { Point, Rig, Spot }
import ./samples { Tie, sample_wall, tangle }
import ./vector { Vector }

const seconds = 1.0 / 480.0

// The bodies are the four anchors, the platform, the bag, and then the rings.
const platform = 4
const bag = 5

// With this rider the platform weighs 100 kg, and balances 48 cm right of its middle. About that
// point its inertia is 10 × 1.18² + 10 × 0.22² + 80 × 0.12².
const rider = Weight { kilograms: 80.0, offset: 0.6 }
const balance = 0.48
const inertia = 15.56

// What the straps do to each body, and how they turn the platform.
data Pulls { forces: List<Vector>, torque: F64 = 0.0 }

fn body_of(rig: Rig, point: Point) -> Int {
  ringed = rig.straps.filter((_, strap) => strap.ring is not none).keys()
  match point {
    :anchor(index) => index
    :eye(_) => platform
    :bag(_) => bag
    :ring(number) => bag + 1 + (ringed.find(number) else panic("there's no such ring"))
  }
}

fn place_of(camp: Camp, rig: Rig, point: Point) -> Vector {
  body = camp.bodies[body_of(rig, point)]
  along = if point is :eye(eye) { F64(eye.offset) / 100.0 - balance } else { 0.0 }
  body.center + Vector { x: body.angle.cos(), y: body.angle.sin() } * along
}

// A strap pulls both ends of each leg toward each other. Within a 5 cm knot the pull fades, and the
// knot takes up to 2.5 cm of webbing.
fn check_straps(before: Camp, after: Camp, rig: Rig) -> Pulls {
  var pulls = Pulls { forces: List.filled(before.bodies.size, Vector {}) }
  expect after.lines.map(line => line.number) == rig.straps.keys()
  for line in after.lines {
    strap = rig.straps[line.number]
    ring = Point.ring(line.number)
    legs: List<(Point, Point)> = if strap.ring is none {
      [(strap.from, strap.to)]
    } else {
      [(strap.from, ring), (ring, strap.to)]
    }

    var spare = F64(layout.length(sample_wall(), rig, strap)) / 100.0, knots = 0.0
    for (start, end) in legs {
      gap = (place_of(before, rig, end) - place_of(before, rig, start)).length()
      spare -= gap
      if gap < 0.05 { knots += 0.025 }
      for (near, far) in [(start, end), (end, start)] {
        place = place_of(before, rig, near)
        pull = (place_of(before, rig, far) - place) * (line.webbing.tension / max(gap, 0.05))
        pulls.forces[body_of(rig, near)] += pull
        if near is :eye(_) {
          pulls.torque += (place - before.platform().center).cross(pull)
        }
      }
    }

    expect -1e-9 < line.webbing.stretch + spare < knots + 1e-9
    expect spare <= knots or line.webbing.tension == 0.0
  }

  pulls
}

fn check_bodies(before: Camp, after: Camp, pulls: Pulls, rating: Int) {
  for index, force in pulls.forces {
    (was, now) = (before.bodies[index], after.bodies[index])
    expect (after.force_on(index) - force).length() < 1e-6
    is_anchor = index < platform
    if is_anchor and before.holds[index].is_holding() {
      expect now.center == was.center
      expect after.holds[index].is_holding() == (force.length() <= F64(rating))
      continue
    }

    kilograms = if index == platform { 100.0 } else if index == bag { 50.0 } else { 0.5 }
    kept = 1.0 - seconds * if is_anchor { 3.6 } else { 0.6 }
    velocity = was.velocity * kept + (Vector { y: 9.81 } + force / kilograms) * seconds
    expect (now.velocity - velocity).length() < 1e-6
    expect (now.center - was.center - velocity * seconds).length() < 1e-6
    if index == platform {
      expect now.spin.is_near(was.spin * kept + pulls.torque / inertia * seconds, 1e-6)
    }
  }
}

// The camp is dropped from where it's drawn, and the weak bolt goes a quarter of a second later.
fn check_drop(rig: Rig, rating: Int) {
  wall = sample_wall(rating: rating)
  var camp = Camp(wall, rig, [rider])
  for point in layout.points(rig) {
    expect (place_of(camp, rig, point) * 100.0 - layout.position(wall, rig, point)).length() < 1e-6
  }

  for step in 0..360 {
    if step == 120 { camp.release_weak_bolt() }
    before = copy camp
    camp.step()
    check_bodies(before, camp, check_straps(before, camp, rig), rating)
  }
}

test "in any tangle, straps only pull, and anchors hold until the sum passes their rating" (
  ties: List<Tie>,
  strength: u8,
) {
  set_time_limit(120s)
  check_drop(tangle(ties), 500 + 20 * Int(strength))
}

test "the same goes for a bridle, a ring on a ring, and a ring that slides into a knot" {
  // Points 0 to 3 are the anchors, 4 to 6 the eyes, 7 the bag, and the rings come after those.
  rig = tangle([
    Tie { from: 4, to: 6, slack: 0, ring: Spot { x: 300, y: 220 } },
    Tie { from: 8, to: 1, slack: -10, ring: Spot { x: 380, y: 220 } },
    Tie { from: 9, to: 7, slack: -30, ring: none },
    Tie { from: 2, to: 3, slack: 0, ring: Spot { x: 420, y: 102 } },
    Tie { from: 10, to: 5, slack: 0, ring: none },
  ])
  check_drop(rig, each(1000, 2500, 50_000))
}

test "whatever hangs at dusk stays as it's shown, for as long as it's left alone" (
  ties: List<Tie>,
  untied: u8,
) {
  set_time_limit(120s)
  check_rest(ties, untied)
}

test "the same goes for a bag that creeps along five meters of strap for most of a minute" {
  ties: List<Tie> = [
    Tie { from: 7, to: 4, slack: 0, ring: Spot { x: 171, y: 3 } },
    Tie { from: 0, to: 8, slack: 0, ring: Spot { x: 0, y: 0 } },
    Tie { from: 6, to: 1, slack: 59, ring: none },
    Tie { from: 2, to: 8, slack: 0, ring: none },
  ]
  check_rest(ties, 7)
}

// The low three bits of `untied` take off the straps that every tangle begins with.
fn check_rest(ties: [Tie], untied: u8) {
  var rig = tangle(ties)
  for number in 1..=3 {
    if (untied >> (number - 1)) & 1 == 1 { rig.untie(number) }
  }

  var camp = Camp(sample_wall(rating: 1_000_000), rig, [rider])
  camp.settle()
  dusk = copy camp
  for _ in 0..3 * 480 { camp.step() }
  for point in layout.hanging_from(rig, [0, 1, 2, 3]) {
    if not rig.has(point) { continue }
    body = body_of(rig, point)
    expect (place_of(camp, rig, point) - place_of(dusk, rig, point)).length() < 0.03
    expect (camp.force_on(body) - dusk.force_on(body)).length() < 20.0
  }
}

type Kilograms = Int where 1 <= it <= 100
type Place = Int where -120 <= it <= 120

// Where an eye is after a step in which nothing pushes or pulls the platform.
fn coast(camp: Camp, offset: F64) -> Vector {
  body = camp.platform()
  angle = body.angle + body.spin * seconds
  body.center + body.velocity * seconds + Vector.at_angle(angle) * (offset - body.balance)
}

test "whoever comes, goes or rolls over, the platform's eyes stay on their course" (
  ties: List<Tie>,
  steps: u8,
  riders: List<(Kilograms, Place)>,
) {
  var camp = Camp(sample_wall(), tangle(ties), [rider])
  camp.release_weak_bolt()
  for _ in 0..60 + Int(steps) { camp.step() }
  before = copy camp
  camp.carry(riders.map(((kilograms, place)) => Weight {
    kilograms: F64(kilograms),
    offset: F64(place) / 100.0,
  }))

  // A step's turn bends each path a little, by less than this many meters.
  bend = (camp.platform().spin * seconds).powi(2) + 1e-9
  for offset in [-1.2, 0.0, 1.2] {
    expect (coast(camp, offset) - coast(before, offset)).length() < bend
  }
}
