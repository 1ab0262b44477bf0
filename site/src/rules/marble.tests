import math { tau }
import ./cups { Cup }
import ./plane { vec }
import ./wheel { Spin }

type Rpm = Int where 0 <= it <= 100

fn studio_at(rpm: F64, spin: Spin = :counterclockwise) -> Studio {
  standing = Cups.of([Cup(0, 1), Cup(90, 1), Cup(225, 1)]) else panic("these are far apart")
  Studio { wheel: Wheel(spin: spin, rpm: rpm), clay: Clay {}, tilt: Tilt {}, cups: standing }
}

fn roll_to_end(take studio: Studio, from: Ramp) -> Marble {
  var rolled = Marble(0, Shot { ramp: from, rpm: studio.wheel.rpm })
  while not rolled.stage.is_end() {
    studio.wheel.advance()
    rolled.advance(studio)
  }

  rolled
}

test "on a still wheel, a marble goes where it's aimed" {
  for (aim, stage) in [
    (0, Stage.in_cup(0)), (90, :in_cup(1)), (225, :in_cup(2)), (180, :on_floor),
  ] {
    rolled = roll_to_end(studio_at(0.0), Ramp { around: 0, reach: 0, aim, speed: 30 })
    expect rolled.stage == stage and rolled.winding.loops() == 0
  }
}

test "on a spinning wheel, it loops, and leaves about a quarter turn from its aim" {
  (spin, side) = each((Spin.counterclockwise, -1.0), (Spin.clockwise, 1.0))
  around = if side < 0.0 { 270 } else { 90 }
  rolled = roll_to_end(studio_at(70.0, spin: spin), Ramp { around, reach: 20, aim: 0, speed: 26 })
  expect rolled.winding.loops() >= 1
  expect rolled.ball.position.x * side > 0.27
}

test "a marble that's still circling after half a minute is flicked to the floor" {
  rolled = roll_to_end(studio_at(90.0), Ramp { around: 270, reach: 18, aim: 0, speed: 5 })
  expect rolled.stage == :on_floor and rolled.age == 30 * 120 + 72 and rolled.was_flicked()
}

test "a marble whose spot never clears is flicked from the ramp to the floor" {
  shot = Shot { ramp: Ramp { around: 0, reach: 0, aim: 90, speed: 5 }, rpm: 0.0 }
  var stuck = Marble(0, shot), rolled = Marble(1, shot)
  for _ in 0..72 { stuck.advance(studio_at(0.0)) }
  while not rolled.stage.is_end() { rolled.advance(studio_at(0.0), others: [stuck]) }
  expect rolled.stage == :on_floor and rolled.age == 30 * 120 + 72 and rolled.track.is_empty()
}

// This works out the wheel's angle for itself, from the speeds that the wheel had.
test "any track, turned by the wheel's angle at each moment, is the path through the room" (
  from: Ramp,
  rpm: Rpm,
  spin: Spin,
  tilt: Tilt,
) {
  var studio = Studio { ..studio_at(F64(rpm), spin: spin), tilt }
  var rolled = Marble(0, Shot { ramp: from, rpm: F64(rpm) }), angle = 0.0
  while not rolled.stage.is_end() {
    studio.wheel.advance()
    rolled.advance(studio)
    angle += studio.wheel.rpm / 60.0 * tau / 120.0 * spin.sign
    if rolled.stage == :on_wheel and rolled.track.last() is some(last) {
      seen = last.on_clay.rotate(vec(angle.cos(), angle.sin()))
      expect (seen - rolled.ball.position).length() < 1e-9
    }
  }
}
