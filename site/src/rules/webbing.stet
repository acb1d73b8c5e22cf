// How a strap answers to being stretched. Units are meters, seconds and newtons.

// A strap grows by 5% under a kilonewton.
const newtons_per_strain = 20_000.0

// Webbing resists being stretched quickly, which is what makes a bounce die away. That builds
// up over the first 3% of stretch, so that the load doesn't jump as a strap comes taut.
const damping_seconds = 0.03
const fully_damped_strain = 0.03

pub type Webbing {
  pub readonly length: F64,
  pub readonly stretch: F64 = 0.0,
  pub readonly tension: F64 = 0.0,
}
  // A strap can pull but never push.
  claim @tension >= 0.0
  // A slack one carries nothing.
  claim @stretch > 0.0 or @tension == 0.0
  // Only measuring it can make a slack strap taut, and its length never changes.
  claim every method except [reach] { identical(@stretch, old @stretch) }
  claim every method { identical(@length, old @length) }

pub fn Webbing.new(length: F64) -> Webbing { Webbing { length } }

// Tells the strap how far it now has to reach, by way of its ring if it has one.
pub fn Webbing.reach(edit self, distance: F64) {
  claim if distance <= @length { @tension == 0.0 }

  // Nor does a slack strap count as stretched, or it could take up a load later in the step.
  claim if distance <= @length { not (@stretch > 0.0) }

  @stretch = distance - @length
  if not (@stretch > 0.0) { @tension = 0.0 }
}

// Corrects the tension for the coming time step. The strap is lengthening at `speed`, and each
// further newton would slow that by `mobility` meters a second, every second. Solving for the end
// of the step keeps a light ring from shaking between two heavy loads.
pub fn Webbing.respond(edit self, speed: F64, mobility: F64, seconds: F64) {
  if not (@stretch > 0.0) { return }
  stiffness = newtons_per_strain / @length
  damping = damping_seconds * min(1.0, @stretch / @length / fully_damped_strain)
  resistance = stiffness * (seconds + damping)
  shortfall = stiffness * @stretch + resistance * speed - @tension
  wanted = @tension + shortfall / (1.0 + resistance * mobility * seconds)
  @tension = if wanted > 0.0 { wanted } else { 0.0 }
}
