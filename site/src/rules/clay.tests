import math { pi }
import ./plane { vec }

test "a smear is wet along its arc and round its ends, and nowhere else" {
  // This one runs across the angle 0, from the near side to the far side.
  clay = Clay { smears: [Smear { radius: 0.2, from: 1.5 * pi, sweep: pi }] }
  for (x, y) in [(0.2, 0.0), (0.22, 0.0), (0.18, 0.0), (0.14, -0.14), (-0.02, 0.2), (-0.02, -0.2)] {
    expect clay.surface_at(vec(x, y)) == :wet
  }

  for (x, y) in [(0.0, 0.0), (0.225, 0.0), (0.175, 0.0), (-0.2, 0.0), (-0.02, 0.215)] {
    expect clay.surface_at(vec(x, y)) == :firm
  }
}

expect Clay {}.surface_at(vec(0.1, 0.1)) == :firm
