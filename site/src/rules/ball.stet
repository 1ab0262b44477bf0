// How a marble moves while it's on the wheel. Nothing here steers it in a circle: that comes from
// friction alone.
import ./clay { Clay, Surface }
import ./friction { Contact, friction, gravity, moving_share }
import ./plane { Bearing, Vec, is_within, origin, toward }
import ./wheel { Wheel, tick }

part proofs/ball

pub const radius = 0.0135

// A slope of the whole wheel, in tenths of a degree.
pub type Steepness = Int where 0 <= it <= 5
pub data Tilt { tenths: Steepness = 0, downhill: Bearing = 180 }

// These are all as seen from the room. `spin` is the velocity at which the marble's turning would
// roll it across a still table. `height` is from the top of the wheel to the bottom of the marble,
// and `rise` is how fast that grows.
pub data Ball {
  position: Vec,
  velocity: Vec = origin,
  spin: Vec = origin,
  height: F64 = 0.0,
  rise: F64 = 0.0,
}

fn Tilt.acceleration(self) -> Vec {
  toward(@downhill) * gravity * (F64(@tenths) / 10.0).to_radians().sin()
}

// Where a marble has got to after a tick, which only its velocity decides.
fn arrival(before: Ball) -> Vec { before.position + before.velocity * tick }

// What a tick on a surface does to a marble, and whether it rolls or slips there. `ground` is the
// clay's velocity, and `slope` is the tilt's acceleration. `Ball.roll` is held to this, so the two
// mustn't be merged. proofs/ball.stet checks it against mechanics.
fn tick_on(surface: Surface, before: Ball, ground: Vec, slope: Vec) -> (Ball, Contact) {
  velocity = before.velocity + (slope - (before.velocity - ground) * surface.drag) * tick
  spin = before.spin - before.spin * (surface.drag * tick)
  rub = friction(surface, velocity - spin - ground)
  after = Ball {
    ..before,
    position: arrival(before),
    velocity: velocity + rub.push,
    spin: spin - rub.push * (1.0 / moving_share - 1.0),
  }

  (after, rub.contact)
}

// The same, where the grip and the drag are both those of the clay that the marble comes to. Only
// claims call this. It's no `spec fn`, so that they can say that it returns.
pub fn rolled(before: Ball, wheel: Wheel, clay: Clay, tilt: Tilt) -> (Ball, Contact) {
  surface = clay.surface_at(wheel.turn().to_clay(arrival(before)))
  ground = wheel.velocity_at(arrival(before) + before.velocity * (tick / 2.0))
  tick_on(surface, before, ground, tilt.acceleration())
}

// Moves the marble on by a tick, and says whether it rolls or slips on the clay that it comes to.
pub fn Ball.roll(edit self, wheel: Wheel, clay: Clay, tilt: Tilt) -> Contact {
  claim rolled(old self, wheel, clay, tilt) returns _
  claim identical((self, result), rolled(old self, wheel, clay, tilt))

  @position += @velocity * tick
  surface = clay.surface_at(wheel.turn().to_clay(@position))

  // Taking the clay's velocity at the middle of the next step keeps a circle from creeping outward.
  clay_velocity = wheel.velocity_at(@position + @velocity * (tick / 2.0))

  @velocity += (tilt.acceleration() - (@velocity - clay_velocity) * surface.drag) * tick
  @spin -= @spin * (surface.drag * tick)

  rub = friction(surface, @velocity - @spin - clay_velocity)
  @velocity += rub.push
  @spin -= rub.push * (1.0 / moving_share - 1.0)
  rub.contact
}

// Whether two marbles are too far apart to touch.
pub spec fn are_clear(a: Ball, b: Ball) -> Bool {
  (b.position - a.position).length() > 2.0 * radius
}

// The limits within which rounding is proved not to spoil a bounce.
spec fn are_ordinary(a: Ball, b: Ball) -> Bool {
  gap = b.position - a.position
  is_within(gap, 1.0)
    and gap.length() >= 0.001
    and is_within(a.velocity, 100.0)
    and is_within(b.velocity, 100.0)
}

// This is positive if two marbles are drawing together, and negative if they're parting.
spec fn approach(a: Ball, b: Ball) -> F64 { (a.velocity - b.velocity).dot(b.position - a.position) }

spec fn energy(a: Ball, b: Ball) -> F64 {
  a.velocity.length_squared() + b.velocity.length_squared()
}

// Two marbles that touch swap their speeds along the line between them. They keep their spins, so
// each then skids. Returns true if they met.
pub fn collide(edit a: Ball, edit b: Ball) -> Bool {
  // Nothing changes but their velocities, and those only if they touch.
  claim identical(a, Ball { ..old a, velocity: a.velocity })
  claim identical(b, Ball { ..old b, velocity: b.velocity })
  claim if not result { identical(a, old a) and identical(b, old b) }
  claim if are_clear(old a, old b) { not result }

  // Two that touch do bounce, unless they're already parting.
  claim if are_ordinary(old a, old b) and not are_clear(old a, old b) {
    if result { approach(old a, old b) >= -1e-9 } else { approach(old a, old b) <= 1e-9 }
  }

  // A bounce keeps their momentum and their energy, pushes only along the line between them, and
  // parts them as fast as they met.
  claim if are_ordinary(old a, old b) and result {
    is_within(a.velocity + b.velocity - old a.velocity - old b.velocity, 1e-9)
      and (energy(a, b) - energy(old a, old b)).abs() <= 1e-6
      and (a.velocity - old a.velocity).cross(b.position - a.position).abs() <= 1e-9
      and (approach(a, b) + approach(old a, old b)).abs() <= 1e-6
  }

  apart = b.position - a.position
  line = apart.normalize_or_zero()
  closing_speed = (a.velocity - b.velocity).dot(line)
  if apart.length() > 2.0 * radius or closing_speed <= 0.0 { return false }

  proof if are_ordinary(a, b) { swap_is_fair(a.velocity, b.velocity, apart, line) }
  a.velocity -= line * closing_speed
  b.velocity += line * closing_speed
  true
}

// Two marbles as `collide` leaves them, for claims to speak of.
pub fn bounced(take a: Ball, take b: Ball) -> (Ball, Ball) {
  _ = collide(edit a, edit b)
  (a, b)
}
