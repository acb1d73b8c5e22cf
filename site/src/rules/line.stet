// A strap at work between bodies. A ring slides freely, so both of its legs share one tension.
import ./body { Body }
import ./vector { Vector }
import ./webbing { Webbing }

// A leg that's shorter than this, in meters, is a ring that has slid up against a knot.
const knot_size = 0.05

// A point on the body that has this index.
pub data Fixing { body: Int, offset: F64 = 0.0 }

// The force and the torque that each newton of tension puts on a body.
data Pull { body: Int, direction: Vector, leverage: F64 }

pub type Line {
  pub readonly number: Int,
  // One end, then the ring if there is one, and then the other end.
  pub readonly route: List<Fixing>,
  pub readonly webbing: Webbing,
  pulls: List<Pull> = [],
}

pub fn Line.new(number: Int, take route: List<Fixing>, length: F64) -> Line {
  Line { number, route, webbing: Webbing(length) }
}

// The direction in which a leg pulls on its start. It fades out within a knot, where a ring would
// otherwise rattle from side to side.
fn direction_of(leg: Vector) -> Vector {
  // The pull is never away from the leg's other end.
  claim not (result.x * leg.x < 0.0) and not (result.y * leg.y < 0.0)

  length = leg.length()
  leg / if length > knot_size { length } else { knot_size }
}

// The length of webbing that a leg takes up, of which `direction_of` is the gradient.
fn webbing_in(leg: Vector) -> F64 {
  length = leg.length()
  if length > knot_size { length } else { (length * length / knot_size + knot_size) / 2.0 }
}

// Begins a time step, by measuring the route and pulling as hard as in the step before.
pub fn Line.begin_step(edit self, edit bodies: List<Body>, seconds: F64) {
  @pulls.clear()
  var distance = 0.0
  for index in 1..@route.size {
    (start, end) = (@route[index - 1], @route[index])
    leg = bodies[end.body].point(end.offset) - bodies[start.body].point(start.offset)
    direction = direction_of(leg)
    @add_pull(bodies, start, direction)
    @add_pull(bodies, end, direction * -1.0)
    distance += webbing_in(leg)
  }

  @webbing.reach(distance)
  @tug(edit bodies, @webbing.tension * seconds)
}

fn Line.add_pull(edit self, bodies: [Body], fixing: Fixing, direction: Vector) {
  leverage = bodies[fixing.body].arm(fixing.offset).cross(direction)
  for edit pull in @pulls {
    if pull.body != fixing.body { continue }
    pull.direction += direction
    pull.leverage += leverage
    return
  }

  @pulls.push(Pull { body: fixing.body, direction, leverage })
}

// Corrects the tension for what the other straps have done so far in this step.
pub fn Line.refine(edit self, edit bodies: List<Body>, seconds: F64) {
  var speed = 0.0, mobility = 0.0
  for pull in @pulls {
    body = bodies[pull.body]
    speed -= pull.direction.dot(body.velocity) + pull.leverage * body.spin
    mobility += pull.direction.dot(pull.direction) * body.inverse_mass
    mobility += pull.leverage * pull.leverage * body.inverse_inertia
  }

  before = @webbing.tension
  @webbing.respond(speed, mobility, seconds)
  @tug(edit bodies, (@webbing.tension - before) * seconds)
}

fn Line.tug(self, edit bodies: List<Body>, impulse: F64) {
  for pull in @pulls {
    edit body = bodies[pull.body]
    body.velocity += pull.direction * (impulse * body.inverse_mass)
    body.spin += pull.leverage * impulse * body.inverse_inertia
  }
}

pub fn Line.force_on(self, body: Int) -> Vector {
  pull = @pulls.first_where(it => it.body == body) else return Vector {}
  pull.direction * @webbing.tension
}
