part of ball

// These check `tick_on` against mechanics, at speeds far beyond any in the game.
pub proof fn a_tick_is_physical(surface: Surface, before: Ball, ground: Vec, slope: Vec) {
  require is_within(before.velocity, 100.0), is_within(before.spin, 100.0)
  require is_within(ground, 100.0), is_within(slope, 100.0)

  spec after = tick_on(surface, before, ground, slope).0
  spec contact = tick_on(surface, before, ground, slope).1

  claim tick_on(surface, before, ground, slope) returns _

  // A marble that's said to roll isn't sliding: its bottom keeps pace with the clay.
  claim if contact == :rolling { is_within(after.velocity - after.spin - ground, 1e-8) }

  // Friction acts at the point of contact, so only the slope and this surface's drag can change the
  // angular momentum about that point.
  spec braking = ((before.velocity - ground) * 5.0 + before.spin * 2.0) * surface.drag
  claim is_within(
    angular_momentum(after) - angular_momentum(before) - (slope * 5.0 - braking) * tick,
    1e-8,
  )

  spec velocity = before.velocity + (slope - (before.velocity - ground) * surface.drag) * tick
  spec spin = before.spin - before.spin * (surface.drag * tick)
  prove is_within(velocity - spin - ground, 1000.0)
  spec rub = friction(surface, velocity - spin - ground)
  prove is_within(rub.push, 1.0)
  prove identical(after.velocity, velocity + rub.push)
  prove identical(after.spin, spin - rub.push * (1.0 / moving_share - 1.0))
  prove contact == rub.contact
}

// About the point of contact, for a solid ball whose mass times its radius is 5.
spec fn angular_momentum(ball: Ball) -> Vec { ball.velocity * 5.0 + ball.spin * 2.0 }

// The algebra of a bounce, where `a` and `b` are velocities and `line` is the direction of `apart`.
proof fn swap_is_fair(a: Vec, b: Vec, apart: Vec, line: Vec) {
  require is_within(a, 100.0), is_within(b, 100.0), is_within(apart, 1.0), is_within(line, 2.0)
  require (line.length_squared() - 1.0).abs() <= 1e-14, line.cross(apart).abs() <= 1e-14

  spec closing = (a - b).dot(line)
  spec new_a = a - line * closing
  spec new_b = b + line * closing
  spec energy_gain =
    new_a.length_squared() + new_b.length_squared() - (a.length_squared() + b.length_squared())
  spec approach_error = (new_a - new_b).dot(apart) + (a - b).dot(apart)
  claim energy_gain.abs() <= 1e-6
  claim (new_a - a).cross(apart).abs() <= 1e-9
  claim approach_error.abs() <= 1e-6

  // Each error is a multiple of how far `line` is from being a unit vector along `apart`.
  spec stretch = line.length_squared() - 1.0
  prove closing.abs() <= 1000.0
  prove (closing * closing * stretch).abs() <= 2e-8
  prove (energy_gain - 2.0 * closing * closing * stretch).abs() <= 1e-7
  prove ((new_a - a).cross(apart) + closing * line.cross(apart)).abs() <= 1e-10
  prove (
    approach_error - 2.0 * ((a - b).cross(line) * apart.cross(line) - (a - b).dot(apart) * stretch)
  ).abs() <= 1e-8
}
