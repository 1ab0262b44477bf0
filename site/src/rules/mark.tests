import math { pi }
import ./plane { vec }

test "a marble that stays put while the wheel turns forward leaves a track that runs backward" {
  spot = vec(0.2, 0.0)
  expect Mark(spot, Turn(0.0), :rolling).on_clay == spot
  expect (Mark(spot, Turn(pi / 2.0), :rolling).on_clay - vec(0.0, -0.2)).length() < 1e-12
}
