// Anything that a strap can pull on. Units are meters, seconds, kilograms and radians.
import ./vector { Vector }

pub const gravity = Vector { y: 9.81 }

// An anchor in the rock has an inverse mass of zero, so that no force moves it. Only the platform
// turns, and the other bodies have an inverse inertia of zero.
pub data Body {
  center: Vector,
  velocity: Vector = Vector {},
  angle: F64 = 0.0,
  axis: Vector = Vector { x: 1.0 },
  spin: F64 = 0.0,
  inverse_mass: F64 = 0.0,
  inverse_inertia: F64 = 0.0,
  // How far along the axis the center of mass is from the body's middle.
  balance: F64 = 0.0,
  extra_drag: F64 = 0.0,
}

// From the center of mass to a point that's `offset` along the axis from the middle.
pub fn Body.arm(self, offset: F64) -> Vector { @axis * (offset - @balance) }

pub fn Body.point(self, offset: F64) -> Vector { @center + @arm(offset) }

pub fn Body.velocity_at(self, offset: F64) -> Vector { @velocity + @arm(offset).turned() * @spin }

pub fn Body.is_still(self) -> Bool { @velocity.length() + @spin.abs() < 0.002 }

pub fn Body.push(edit self, impulse: Vector) { @velocity += impulse * @inverse_mass }

// Applies gravity, and takes away the share `drag` of the body's speed each second.
pub fn Body.fall(edit self, drag: F64, seconds: F64) {
  if @inverse_mass == 0.0 { return }
  kept = 1.0 - (drag + @extra_drag) * seconds
  @velocity = @velocity * kept + gravity * seconds
  @spin *= kept
}

pub fn Body.move(edit self, seconds: F64) {
  @center += @velocity * seconds
  if @spin != 0.0 {
    @angle += @spin * seconds
    @axis = Vector.at_angle(@angle)
  }
}

pub data Weight { kilograms: F64, offset: F64 }

// Makes the body consist of these weights. Each of its points keeps its place and its velocity.
pub fn Body.weigh(edit self, weights: [Weight]) {
  mass = weights.sum(weight => weight.kilograms)
  balance = weights.sum(weight => weight.kilograms * weight.offset) / mass
  @center = @point(balance)
  @velocity = @velocity_at(balance)
  @balance = balance
  @inverse_mass = 1.0 / mass
  @inverse_inertia =
    1.0 / weights.sum(weight => weight.kilograms * (weight.offset - balance).powi(2))
}
