import math
import ./clay { Clay }
import ./cups { Cup, Cups }
import ./lessons { Lesson, first_ramp }
import ./playable { Deed, Playable, coasting }
import ./wheel { Wheel, ticks_a_second }

fn still_round(supply: Size, tilt: Tilt = Tilt {}) -> Round {
  standing = Cups.of([Cup(0, 0), Cup(90, 0)]) else panic("these are far apart")
  Round(Studio { wheel: Wheel(), clay: Clay {}, tilt, cups: standing }, supply, can_move_cups: true)
}

const to_the_right = Ramp { around: 0, reach: 0, aim: 90, speed: 30 }

test "marbles are reported and counted as they land, in a cup or on the floor" {
  var playing = still_round(7)
  for number, aim in [90, 180, 90] {
    playing.release(Ramp { ..to_the_right, aim })
    expect playing.run(400) == [:landed, :ended(number)]
    expect playing.marbles[number].stage == (if aim == 90 { :in_cup(1) } else { :on_floor })
  }

  playing.release(to_the_right)
  expect playing.tally() == Tally { in_hand: 3, rolling: 1, in_cups: 2, on_floor: 1 }
}

test "the ramp takes one marble at a time, until there are none left" {
  var playing = still_round(2)
  expect playing.release(to_the_right) and not playing.release(to_the_right)
  playing.run(marble.ramp_ticks)
  expect playing.release(to_the_right)
  playing.run(400)
  expect not playing.release(to_the_right)
}

test "a fast marble knocks a slow one on ahead of it" {
  var playing = still_round(2)
  playing.release(Ramp { ..to_the_right, speed: 10 })
  playing.run(marble.ramp_ticks)
  playing.release(Ramp { ..to_the_right, speed: 35 })
  expect playing.run(130).count(heard => heard == :collided) == 1
  expect playing.marbles[0].ball.velocity.x > playing.marbles[1].ball.velocity.x
}

// Each of these stays near the axis of a fast wheel, where the next is going to land.
const onto_the_axis = Ramp { around: 90, reach: 0, aim: 270, speed: 5 }

test "twelve marbles that are rolled at one spot, a second apart, each land clear of the rest" {
  var playing = Round(Studio { ..still_round(0).studio, wheel: Wheel(rpm: 90.0) }, 12)
  var waiters = Set<Size>()
  while playing.in_hand() > 0 or playing.tally().rolling > 0 {
    if playing.marbles.all(rolled => rolled.stage.is_end() or rolled.age >= 120) {
      playing.release(onto_the_axis)
    }

    if playing.advance().has(:landed) {
      for other in playing.marbles[..playing.marbles.size - 1] {
        if other.stage == :on_wheel { expect other.ball.position.length() >= 0.027 }
      }
    }

    if playing.marbles.last() is some(latest) and latest.is_waiting() {
      expect latest.track.is_empty() and not playing.can_release()
      _ = waiters.add(latest.number)
    }
  }

  expect waiters.size > 0 and playing.marbles.all(rolled => rolled.age <= 31 * 120)
}

test "a marble that's rolled onto an empty wheel lands after 0.6 seconds" (from: Ramp) {
  var playing = still_round(1)
  playing.release(from)
  expect playing.run(71) == [] and not playing.marbles[0].is_waiting()
  expect playing.advance() == [:landed]
}

// A marble that's put down here circles on the spot for as long as the wheel is kept fast.
const into_its_own_circle = Ramp { around: 270, reach: 17, aim: 0, speed: 5 }

test "a marble waits until the one in its way has been flicked clear, and gets no extra time" {
  var playing = Round(Studio { ..still_round(0).studio, wheel: Wheel(rpm: 100.0) }, 2)
  playing.release(into_its_own_circle)
  var landed_at = 0
  for ticks in 1..=31 * 120 + 72 {
    playing.kick()
    if playing.advance().has(:landed) { landed_at = ticks }
    playing.release(Ramp { ..into_its_own_circle, reach: 0 })
  }

  expect 30 * 120 < landed_at < 30 * 120 + 12
  expect playing.marbles.all(rolled => rolled.was_flicked() and rolled.age == 30 * 120 + 72)
}

test "whatever the player does, every marble ends, and lies where it's said to" (
  deeds: List<Deed>,
  tilt: Tilt,
) {
  var playing = still_round(6, tilt: tilt)
  for deed in deeds { playing.act(deed, 2) }
  playing.run(33 * ticks_a_second)
  for rolled in playing.marbles {
    over = playing.studio.cups.all.find_where(cup => cup.is_under(rolled.ball.position))
    expect rolled.stage == (if over is some(cup) { :in_cup(cup) } else { :on_floor })
    expect rolled.ball.position.length() > wheel.radius
  }
}

test "the sponge wets the clay that's under it now, however far the wheel has turned" {
  var playing = still_round(1)
  playing.kick()
  playing.run(90)
  playing.wet(plane.vec(0.0, 0.2))

  // The wheel has turned the dab from where it is on the clay to the far side of the room.
  angle = playing.studio.wheel.angle
  expect 1.0 < angle < 2.0
  expect (playing.studio.clay.smears[0].from + angle).is_near(math.pi / 2.0, 1e-9)
}

test "a ring near the rim stays wet through twenty seconds of scrubbing further in" {
  var playing = Round(Studio { ..still_round(0).studio, wheel: Wheel(rpm: 70.0) }, 1)
  for ticks in 0..180 + 20 * 120 {
    scrubbed = 0.11 + 0.09 * (F64(ticks - 180) * math.tau / 120.0).cos()
    playing.wet(plane.vec(0.0, if ticks < 180 { 0.27 } else { scrubbed }))
    _ = playing.advance()
  }

  expect playing.studio.clay.smears.size == 150
  for bearing in 0..360 {
    expect playing.studio.clay.surface_at(plane.toward(bearing) * 0.27) == :wet
  }
}

const plum = 3

test "a cup that's put under a miss catches it, even if it's moved in the marble's last tick" {
  var missed = coasting(:free_play, 80.0)
  missed.release(first_ramp)
  missed.run_to_the_end()
  expect missed.marbles[0].stage == :on_floor and missed.marbles[0].winding.loops() == 3

  var caught = coasting(:free_play, 80.0)
  caught.release(first_ramp)
  caught.run(each(0, 3 * ticks_a_second, missed.marbles[0].age - 1))
  caught.move_cup(plum, 231)
  caught.run_to_the_end()
  expect caught.marbles[0].stage == :in_cup(plum)
  expect caught.marbles[0].track == missed.marbles[0].track
  expect (F64(caught.marbles[0].age) / 120.0).to_fixed(2) == "13.42"
}

test "moving cups changes no path on the wheel, in a crowded round" (
  shots: List<(Ramp, u8, Bearing)>,
) {
  set_time_limit(120s)
  var plain = coasting(:free_play, 70.0), moved = coasting(:free_play, 70.0)
  for (from, pick, wanted) in shots {
    expect plain.release(from) == moved.release(from)
    moved.move_cup(Int(pick) % 6, wanted)
    expect plain.run(pick) == moved.run(pick)
  }

  plain.run_to_the_end()
  moved.run_to_the_end()
  expect moved.marbles.map(it => (it.age, it.track)) == plain.marbles.map(it => (it.age, it.track))
}

test "a marble goes with its cup at once, and stays in it" {
  var playing = still_round(1)
  playing.release(to_the_right)
  playing.run(400)
  playing.move_cup(1, 270)
  for _ in 0..120 {
    expect playing.marbles[0].stage == :in_cup(1)
    expect (playing.marbles[0].ball.position - plane.vec(-0.358, 0.0)).length() < 0.02
    _ = playing.advance()
  }
}

test "a marble on the floor is pushed aside by a cup that's put on it, or squeezed out by two" {
  var playing = still_round(1)
  playing.release(Ramp { ..to_the_right, aim: 180, speed: each(5, 20) })
  playing.run(20 * ticks_a_second)
  expect playing.marbles[0].stage == :on_floor
  for (cup, wanted) in each([(0, 180), (1, 160)], [(0, 170), (1, 190)]) {
    playing.move_cup(cup, wanted)
  }

  expect playing.run(120) == [] and playing.marbles[0].stage == :on_floor
  at = playing.marbles[0].ball.position
  expect at.length() > wheel.radius and not playing.studio.cups.all.any(cup => cup.is_under(at))
}

test "a lesson's cups can't be moved" {
  for lesson in Lesson.all {
    var playing = lesson.start()
    playing.move_cup(0, 0)
    expect (playing == lesson.start()) == (lesson != :free_play)
  }
}
