import ./plane { toward, vec }

const start = Ramp { around: 0, reach: 100, aim: 180, speed: 20 }

test "the ramp goes where it's dragged, as far as it can reach, and keeps its aim" {
  expect moved_to(start, vec(-0.15, 0.0)) == Ramp { ..start, around: 270, reach: 150 }
  expect moved_to(start, vec(3.0, -3.0)) == Ramp { ..start, around: 135, reach: 200 }
}

test "the ramp points away from its knob, and is faster the further that's pulled" {
  expect pulled_to(start, vec(0.191, 0.1)) == Ramp { ..start, aim: 270, speed: 30 }
  expect pulled_to(start, vec(0.0, -5.0)) == Ramp { ..start, aim: 0, speed: 35 }
  expect pulled_to(start, start.spot()).speed == 5
}

test "taking hold of the knob changes nothing" (setting: Ramp) {
  expect pulled_to(setting, setting.point(1.0).position) == setting
}

expect nudged(Ramp { ..start, aim: 1, speed: 35 }, degrees: -3, faster: 1)
  == Ramp { ..start, aim: 358, speed: 35 }

test "a cup goes as far round as the pointer, however near the axis that is" (
  place: Bearing,
  from: Bearing,
  to: Bearing,
) {
  expect slid(place, toward(from) * 0.4, toward(to) * each(0.01, 0.4, 3.0))
    == (place + to - from + 360) % 360
}
