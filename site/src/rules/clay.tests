import math { pi }
import random
import ./plane { vec }

test "a smear is wet along its arc and round its ends, and nowhere else" {
  // This one runs across the angle 0, from the near side to the far side.
  clay = Clay { smears: [Smear { radius: 0.2, from: 1.5 * pi, sweep: pi }] }
  for (x, y) in [(0.2, 0.0), (0.22, 0.0), (0.18, 0.0), (0.14, -0.14), (-0.02, 0.2), (-0.02, -0.2)] {
    expect clay.surface_at(vec(x, y)) == :wet
  }

  for (x, y) in [(0.0, 0.0), (0.225, 0.0), (0.175, 0.0), (-0.2, 0.0), (-0.02, 0.215)] {
    expect clay.surface_at(vec(x, y)) == :firm
  }
}

expect Clay {}.surface_at(vec(0.1, 0.1)) == :firm

test "a sponge that's held while the wheel turns either way leaves one unbroken arc" {
  step = each(0.08, -0.08)
  var clay = Clay {}
  for i in 0..=30 { clay.wet(at_angle(2.5 + step * F64(i)) * 0.25) }
  expect clay.smears.size == 1
  for i in 0..60 {
    expect clay.surface_at(at_angle(2.5 + step * F64(i) / 2.0) * 0.25) == :wet
  }

  for i in [-2, 32] {
    expect clay.surface_at(at_angle(2.5 + step * F64(i)) * 0.25) == :firm
  }
}

test "the clay is wet wherever the sponge has just been, until it's dry" (dabs: List<(i8, i8)>) {
  var clay = Clay {}
  for (x, y) in dabs {
    if clay.smears.size == 150 { break }
    point = vec(F64(x), F64(y)) / 400.0
    clay.wet(point)
    if point.length() < 0.299 { expect clay.surface_at(point) == :wet }
  }
}

// The sponge mostly slides round the axis either way, which lengthens a smear, and sometimes jumps.
test "whatever the sponge does next, a point that's wet stays wet" (seed: u8) {
  var rng = random.new(seed), clay = Clay {}, wet_points = List<Vec>()
  var angle = 0.0, reach = 0.1
  for step in 1..=2000 {
    if rng.below(3) == 0 { reach = rng.float() * 0.3 }
    angle += (rng.float() - 0.5) * 0.06 / max(reach, 0.01)
    clay.wet(at_angle(angle) * reach)
    near = at_angle(angle) * reach + at_angle(rng.float() * tau) * 0.021
    if step % 8 == 0 and clay.surface_at(near) == :wet { wet_points.push(near) }
    if step % 100 == 0 {
      expect wet_points.all(point => clay.surface_at(point) == :wet)
    }
  }

  expect clay.smears.size == 150
}

test "once the clay holds 150 smears, the sponge neither makes another nor lengthens one" {
  var clay = Clay {}
  for i in 0..150 {
    expect not clay.is_sponge_dry()
    clay.wet(at_angle(F64(i % 10) * 0.6) * (0.1 + 0.01 * F64(i / 10)))
  }

  full = copy clay
  expect clay.smears.size == 150 and clay.is_sponge_dry()
  for point in [vec(0.28, 0.0), at_angle(0.1) * 0.1] { clay.wet(point) }
  expect clay == full
}

test "a dab at the very edge isn't swallowed by a smear that doesn't reach it" {
  var clay = Clay {}
  clay.wet(vec(-0.175, 0.21))
  clay.wet(vec(-0.21, 0.21))
  expect clay.surface_at(vec(-0.21, 0.21)) == :wet
}
