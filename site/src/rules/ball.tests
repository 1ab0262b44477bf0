import math { tau }
import ./clay { Smear }
import ./plane { angle_between, vec }
import ./wheel { Spin, ticks_a_second }

const firm = Clay {}

const wet = Clay {
  smears: List.filled_by(8, i => Smear { radius: 0.04 * F64(i), from: 0.0, sweep: tau }),
}

// A marble that's put down rolling, as it is when it leaves the ramp.
fn launched(position: Vec, velocity: Vec) -> Ball { Ball { position, velocity, spin: velocity } }

// Rolls a marble until it has gone round `count` times, and gives the points of each loop.
fn loops_of(
  take ball: Ball,
  take wheel: Wheel,
  count: Int,
  coasts: Bool,
  tilt: Tilt = Tilt {},
) -> List<List<Vec>> {
  var loops = List<List<Vec>>(), points = List<Vec>(), turned = 0.0
  while loops.size < count {
    heading = ball.velocity
    if coasts { wheel.advance() }
    if ball.roll(wheel, firm, tilt) == :slipping { continue }
    points.push(ball.position)
    turned += angle_between(heading, ball.velocity).abs()
    if turned >= tau {
      loops.push(replace(edit points, []))
      turned -= tau
    }
  }

  loops
}

fn middle(points: [Vec]) -> Vec {
  vec(points.sum(point => point.x), points.sum(point => point.y)) / F64(points.size)
}

fn width(points: [Vec]) -> F64 {
  center = middle(points)
  2.0 * points.sum(point => (point - center).length()) / F64(points.size)
}

test "on a still wheel a marble rolls straight" {
  var ball = launched(vec(0.0, 0.0), vec(0.1, 0.0))
  for _ in 0..ticks_a_second { expect ball.roll(Wheel(), firm, Tilt {}) == :rolling }
  expect ball.position.y == 0.0 and ball.position.x.is_near(0.1, 0.002)
}

test "on a still wheel, a marble's speed and its spin die away by the drag of the clay that it's on" {
  (clay, drag) = each((firm, 0.022), (wet, 0.09))
  var ball = launched(vec(-0.2, 0.0), vec(0.1, 0.0))
  for _ in 0..4 * ticks_a_second { expect ball.roll(Wheel(), clay, Tilt {}) == :rolling }
  expected = 0.1 * (-4.0 * drag).exp()
  expect ball.velocity.x.is_near(expected, 2e-5) and ball.spin.x.is_near(expected, 2e-5)
}

// The textbook's answer is that the marble's angular speed is 2/7 of the wheel's.
test "a marble circles once for every three and a half turns of the wheel" {
  rpm = each(30.0, 60.0, 100.0)
  loops = loops_of(launched(vec(0.05, 0.0), vec(0.0, 0.1)), Wheel(rpm: rpm), 2, false)
  turns = F64(loops[1].size) * tick * rpm / 60.0
  expect turns.is_near(3.5, 0.03)
}

test "the loop lies to the left of the aim, or to the right if the wheel spins clockwise" {
  (spin, side) = each((Spin.counterclockwise, -1.0), (Spin.clockwise, 1.0))
  loops = loops_of(launched(vec(0.0, 0.0), vec(0.0, 0.18)), Wheel(spin: spin, rpm: 60.0), 1, true)

  // By the textbook, the loop's middle is at 0.18 / (2/7 × 2π) = 0.1 meters.
  expect (middle(loops[0]) - vec(0.1 * side, 0.0)).length() < 0.015
}

test "as the wheel slows, each loop is wider and takes longer than the last" {
  loops = loops_of(launched(vec(0.0, 0.0), vec(0.0, 0.15)), Wheel(rpm: 90.0), 4, true)
  for i in 1..4 {
    expect width(loops[i]) > 1.1 * width(loops[i - 1])
    expect loops[i].size > loops[i - 1].size
  }
}

test "a tilt makes the loops drift across the slope, and not down it" {
  start = launched(vec(0.05, 0.0), vec(0.0, 0.0))
  loops = loops_of(start, Wheel(rpm: 60.0), 2, false, tilt: Tilt { tenths: 2, downhill: 180 })
  drift = middle(loops[1]) - middle(loops[0])

  // By the textbook that's 5/2 × g × sin 0.2° / 2π for 3.5 s, or 48 mm. Drag takes some of it.
  expect 0.03 < drift.x < 0.048 and drift.y.abs() < 0.005
}

test "over wet clay a marble slips, and hardly turns" {
  var on_firm = launched(vec(0.1, 0.0), vec(0.0, 0.2))
  wheel = Wheel(rpm: 60.0)
  for _ in 0..30 { _ = on_firm.roll(wheel, firm, Tilt {}) }

  var on_wet = copy on_firm
  heading = on_firm.velocity
  for _ in 0..30 {
    expect on_firm.roll(wheel, firm, Tilt {}) == :rolling
    expect on_wet.roll(wheel, wet, Tilt {}) == :slipping
  }

  expect angle_between(heading, on_firm.velocity).is_near(0.45, 0.02)
  expect angle_between(heading, on_wet.velocity) < 0.12
}

test "a smear turns with the wheel, so it's the clay now under the marble that counts" {
  half_wet = Clay { smears: [Smear { radius: 0.2, from: 0.0, sweep: tau / 2.0 }] }
  var wheel = Wheel(rpm: 60.0)
  for _ in 0..ticks_a_second / 4 { wheel.advance() }

  // A quarter turn has carried the wet half from the far side to the left.
  for (x, expected) in [(-0.2, Contact.slipping), (0.2, Contact.rolling)] {
    position = vec(x, 0.0)
    var ball = Ball { position, spin: vec(0.05, 0.0) - wheel.velocity_at(position) }
    expect ball.roll(wheel, half_wet, Tilt {}) == expected
  }
}

test "marbles that meet head on swap speeds, and those that are parting are left alone" {
  var a = launched(vec(0.0, 0.0), vec(0.3, 0.1)), b = launched(vec(0.02, 0.0), vec(-0.1, 0.0))
  expect collide(edit a, edit b)
  expect (a.velocity - vec(-0.1, 0.1)).length() < 1e-12
  expect (b.velocity - vec(0.3, 0.0)).length() < 1e-12
  expect not collide(edit a, edit b)
}

test "marbles bounce when they touch, from any side, and not a hair sooner" {
  (gap, meets) = each((0.001, true), (0.0269, true), (0.0271, false), (0.04, false))
  line = toward(each(0, 45, 130, 270))
  (first, second) =
    (launched(vec(0.1, 0.0), line * 0.3), Ball { position: vec(0.1, 0.0) + line * gap })
  var a = copy first, b = copy second
  expect collide(edit a, edit b) == meets
  expect (b.velocity - if meets { first.velocity } else { origin }).length() < 1e-12

  // Neither is moved or spun by it.
  expect a == Ball { ..first, velocity: a.velocity }
    and b == Ball { ..second, velocity: b.velocity }
}

test "a glancing blow on a resting marble sends the two off at right angles" {
  var a = launched(origin, vec(0.5, 0.0)), b = Ball { position: vec(0.012, 0.016) }
  expect collide(edit a, edit b)
  expect (a.velocity - vec(0.32, -0.24)).length() < 1e-12
  expect (b.velocity - vec(0.18, 0.24)).length() < 1e-12
}

test "marbles that are at the very same spot pass through each other" {
  var a = launched(origin, vec(0.3, 0.0)), b = Ball { position: origin }
  expect not collide(edit a, edit b)
}
