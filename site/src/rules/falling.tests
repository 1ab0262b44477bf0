import ./plane { Bearing, vec }
import ./ramp { Reach }

test "a marble that grazes the edge still clears it, and is level with the cups when it lands" {
  var marble = Ball { position: vec(0.3, 0.0), velocity: vec(0.0, 0.3) }
  tip_over_edge(edit marble)
  for _ in 0..drop_ticks { fly(edit marble) }
  expect (marble.position - vec(0.344, 0.06)).length() < 1e-9
  expect marble.height.is_near(cup_rim_height, 1e-9)
}

test "a flicked marble flies over every cup" (bearing: Bearing, reach: Reach) {
  var marble = Ball { position: toward(bearing) * (F64(reach) / 670.0), velocity: vec(0.2, 0.1) }
  flick(edit marble)
  for _ in 0..flick_ticks { fly(edit marble) }
  expect marble.position.length() > cups.ring_radius + cups.mouth_radius
  expect marble.height.is_near(cup_rim_height, 1e-9)
}

test "a marble that just misses a cup comes to rest on the floor beside it" {
  cup = Cup(90, 1)
  standing = Cups.of([cup]) else panic("one cup has room")
  var marble = Ball { position: vec(0.358, -0.06), velocity: vec(0.0, 0.4), height: cup_rim_height }
  for _ in 0..400 {
    settle_on_floor(edit marble, standing)
    expect not cup.is_under(marble.position)
  }

  expect marble.height == floor_height and marble.velocity.length() < 1e-4
}
