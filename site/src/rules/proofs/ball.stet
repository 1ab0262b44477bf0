part of ball

// The algebra of a bounce, where `a` and `b` are velocities and `line` is the direction of `apart`.
proof fn swap_is_fair(a: Vec, b: Vec, apart: Vec, line: Vec) {
  require is_within(a, 100.0), is_within(b, 100.0), is_within(apart, 1.0), is_within(line, 2.0)
  require (line.length_squared() - 1.0).abs() <= 1e-14, line.cross(apart).abs() <= 1e-14

  spec closing = (a - b).dot(line)
  spec new_a = a - line * closing
  spec new_b = b + line * closing
  spec energy_gain =
    new_a.length_squared() + new_b.length_squared() - (a.length_squared() + b.length_squared())
  spec approach_error = (new_a - new_b).dot(apart) + (a - b).dot(apart)
  claim energy_gain.abs() <= 1e-6
  claim (new_a - a).cross(apart).abs() <= 1e-9
  claim approach_error.abs() <= 1e-6

  // Each error is a multiple of how far `line` is from being a unit vector along `apart`.
  spec stretch = line.length_squared() - 1.0
  prove closing.abs() <= 1000.0
  prove (closing * closing * stretch).abs() <= 2e-8
  prove (energy_gain - 2.0 * closing * closing * stretch).abs() <= 1e-7
  prove ((new_a - a).cross(apart) + closing * line.cross(apart)).abs() <= 1e-10
  prove (
    approach_error - 2.0 * ((a - b).cross(line) * apart.cross(line) - (a - b).dot(apart) * stretch)
  ).abs() <= 1e-8
}
