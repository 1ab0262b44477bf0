import ./plane { vec }

test "a marble lands on the ramp's spot, rolling at the ramp's speed along its aim" {
  landed = Ramp { around: 90, reach: 150, aim: 180, speed: 20 }.ball_at(1.0)
  expect (landed.position - vec(0.15, 0.0)).length() < 1e-9 and landed.height == 0.0
  expect (landed.velocity - vec(0.0, -0.2)).length() < 1e-9 and landed.spin == landed.velocity
}

test "a marble starts at the top of any ramp, and only goes down" (ramp: Ramp) {
  expect (ramp.ball_at(0.0).position - ramp.point(1.0).position).length() < 1e-9
  for i in 0..20 {
    expect ramp.ball_at(F64(i + 1) / 20.0).height < ramp.ball_at(F64(i) / 20.0).height
  }
}
