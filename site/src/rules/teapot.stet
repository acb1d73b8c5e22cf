// The teapot, which only friction keeps on the platform. It's too light to matter to the straps.
import ./body { Body, gravity }
import ./vector { Vector }

// It begins to slide at a tilt of about 10°.
const friction = 0.18

const platform_reach = 1.25

pub type Teapot {
  pub readonly position: Vector,
  pub readonly angle: F64,
  pub readonly is_touching: Bool = true,
  pub readonly has_departed: Bool = false,
  velocity: Vector = Vector {},
}

pub fn Teapot.new(platform: Body) -> Teapot {
  Teapot { position: platform.point(0.0), angle: platform.angle }
}

pub fn Teapot.step(edit self, platform: Body, seconds: F64) {
  @velocity += gravity * seconds
  @position += @velocity * seconds
  @is_touching = false
  if @has_departed {
    @angle += (5.0 * seconds).copysign(@velocity.x)
  } else {
    @ride(platform, seconds)
  }
}

pub fn Teapot.depart(edit self) { @has_departed = true }

fn Teapot.ride(edit self, platform: Body, seconds: F64) {
  down = platform.axis.turned()
  from_middle = @position - platform.point(0.0)
  offset = from_middle.dot(platform.axis)
  if offset.abs() > platform_reach or down.y <= 0.0 { return @depart() }

  @angle = platform.angle
  depth = from_middle.dot(down)
  if depth <= 0.0 { return }
  @is_touching = true

  // The platform stops it from sinking in, and friction can take a share of that from its sliding.
  relative = @velocity - platform.velocity_at(offset)
  sinking = max(0.0, relative.dot(down))
  braking = relative.dot(platform.axis).clamp(-friction * sinking, friction * sinking)
  @velocity -= down * sinking + platform.axis * braking
  @position -= down * depth + platform.axis * (braking * seconds)
}
