import ./plane { vec }

fn run(edit wheel: Wheel, seconds: Int) {
  for _ in 0..seconds * ticks_a_second { wheel.advance() }
}

test "a kick adds 24 rpm, less what the bearing takes" {
  var wheel = Wheel()
  wheel.kick()
  run(edit wheel, 1)
  expect 22.5 < wheel.rpm < 23.0
}

test "three quick kicks all count" {
  var wheel = Wheel()
  for _ in 0..3 { wheel.kick() }
  run(edit wheel, 1)
  expect 69.0 < wheel.rpm < 72.0
}

test "the brake takes off 8 rpm" {
  var braked = Wheel(rpm: 60.0), coasting = Wheel(rpm: 60.0)
  braked.brake()
  run(edit braked, 1)
  run(edit coasting, 1)
  expect (coasting.rpm - braked.rpm).is_near(8.0, 0.4)
}

test "left alone, it only slows, and it stops within a minute" {
  var wheel = Wheel(rpm: top_rpm)
  for _ in 0..60 {
    before = wheel.rpm
    run(edit wheel, 1)
    expect wheel.rpm < before or before == 0.0
  }

  expect wheel.rpm == 0.0
}

test "no footwork makes it run backward or too fast" (is_kick: List<Bool>) {
  var wheel = Wheel()
  for kicks in is_kick {
    if kicks { wheel.kick() } else { wheel.brake() }
    for _ in 0..20 {
      wheel.advance()
      expect 0.0 <= wheel.rpm <= top_rpm
    }
  }
}

test "the clay moves at the velocity that's given for it, whichever way the wheel spins" {
  var wheel = Wheel(spin: each(Spin.counterclockwise, Spin.clockwise), rpm: 60.0)
  spot = vec(0.2, 0.0)
  wheel.advance()
  moved = (wheel.turn().to_room(spot) - spot) / tick
  expect (moved - wheel.velocity_at(spot)).length() < 0.04
  expect (moved.y * wheel.spin.sign).is_near(0.2 * tau, 0.01)
}
