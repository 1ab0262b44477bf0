// How a marble moves while it's on the wheel. Nothing here steers it in a circle: that comes from
// friction alone.
import ./clay { Clay }
import ./friction { Contact, friction, gravity, moving_share }
import ./plane { Bearing, Vec, origin, toward }
import ./wheel { Wheel, tick }

pub const radius = 0.0135

// A slope of the whole wheel, in tenths of a degree.
pub type Steepness = Int where 0 <= it <= 5
pub data Tilt { tenths: Steepness = 0, downhill: Bearing = 180 }

// These are all as seen from the room. `spin` is the velocity at which the marble's turning would
// roll it across a still table. `height` is from the top of the wheel to the bottom of the marble,
// and `rise` is how fast that grows.
pub data Ball {
  position: Vec,
  velocity: Vec = origin,
  spin: Vec = origin,
  height: F64 = 0.0,
  rise: F64 = 0.0,
}

fn Tilt.acceleration(self) -> Vec {
  toward(@downhill) * gravity * (F64(@tenths) / 10.0).to_radians().sin()
}

// Moves the marble on by a tick, and says whether it rolls or slips on the clay that it comes to.
pub fn Ball.roll(edit self, wheel: Wheel, clay: Clay, tilt: Tilt) -> Contact {
  @position += @velocity * tick
  surface = clay.surface_at(wheel.turn().to_clay(@position))

  // Taking the clay's velocity at the middle of the next step keeps a circle from creeping outward.
  clay_velocity = wheel.velocity_at(@position + @velocity * (tick / 2.0))

  @velocity += (tilt.acceleration() - (@velocity - clay_velocity) * surface.drag) * tick
  @spin -= @spin * (surface.drag * tick)

  rub = friction(surface, @velocity - @spin - clay_velocity)
  @velocity += rub.push
  @spin -= rub.push * (1.0 / moving_share - 1.0)
  rub.contact
}

// Two marbles that touch swap their speeds along the line between them. They keep their spins, so
// each then skids. Returns true if they met.
pub fn collide(edit a: Ball, edit b: Ball) -> Bool {
  apart = b.position - a.position
  line = apart.normalize_or_zero()
  closing_speed = (a.velocity - b.velocity).dot(line)
  if apart.length() > 2.0 * radius or closing_speed <= 0.0 { return false }

  a.velocity -= line * closing_speed
  b.velocity += line * closing_speed
  true
}
