import random
import ./lessons { Lesson }
import ./marble { Marble }
import ./plane { at_angle }
import ./playable { Playable }
import ./ramp { Ramp }
import ./round { Round }

// Turns a marble by some tenths of a loop, a tenth at each step. `facing` is in tenths too.
fn swing(edit winding: Winding, edit facing: Int, tenths: Int, contact: Contact) {
  for _ in 0..tenths.abs() {
    facing += tenths.clamp(-1, 1)
    winding.follow(at_angle(F64(facing) * tau / 10.0), contact)
  }
}

test "only whole loops count, in either direction, and only once the marble has gripped" {
  direction = each(1, -1)
  var winding = Winding(), facing = 0
  swing(edit winding, edit facing, 5 * direction, :slipping)

  // It grips in the first of these steps, and turns nine tenths between the other ten.
  swing(edit winding, edit facing, 11 * direction, :rolling)
  expect winding.loops() == 0
  swing(edit winding, edit facing, 2 * direction, :slipping)
  expect winding.loops() == 1
}

test "weaving from side to side makes no loop" {
  var winding = Winding(), facing = 0
  for direction in [1, -1, 1, -1] { swing(edit winding, edit facing, 6 * direction, :rolling) }
  expect winding.loops() == 0
}

// How many times the path that's drawn in the room turns round, from where the marble first
// gripped.
fn turns_of_path(rolled: Marble) -> F64 {
  gripped = rolled.track.find_where(mark => mark.contact == :rolling) else return 0.0
  path = rolled.track[gripped..].map(mark => mark.in_room)
  var radians = 0.0
  for i in 2..path.size {
    (step, next) = (path[i - 1] - path[i - 2], path[i] - path[i - 1])
    radians += (next.y.atan2(next.x) - step.y.atan2(step.x) + tau / 2.0).floor_mod(tau) - tau / 2.0
  }

  radians.abs() / tau
}

fn expect_loops_as_drawn(playing: Round) {
  for rolled in playing.marbles {
    if rolled.stage != :on_wheel { continue }
    turns = turns_of_path(rolled)
    expect turns - 1.0 - 1e-6 <= F64(rolled.winding.loops()) <= turns + 1e-6
  }
}

// The shots are slow and near the middle, so that the marbles stay long enough to meet.
test "whatever turns a marble, its count is the loops of the path that's drawn" {
  var rng = random.new(each(0..40)), bounces = 0
  var playing = Lesson.all[rng.below(Lesson.all.size)].start()
  while playing.in_hand() > 0 {
    playing.kick()
    playing.release(Ramp {
      around: rng.below(360),
      reach: rng.below(60),
      aim: rng.below(360),
      speed: 5 + rng.below(10),
    })

    for ticks in 1..=150 {
      if playing.advance().has(:collided) { bounces += 1 }
      if ticks % 30 == 0 { expect_loops_as_drawn(playing) }
    }
  }

  expect bounces > 0
}

// Rounding decides which way a marble turns when it's knocked straight back.
test "marbles that are knocked to and fro along one line make no loop" {
  line = each(0, 45, 90, 130, 200, 333)
  var rng = random.new(each(0..20))
  var playing = Lesson.free_play.start()
  for i in 0..12 {
    around = (line + 180 * i) % 360
    speed = 5 + rng.below(20)
    playing.release(Ramp { around, reach: 100 + rng.below(100), aim: (around + 180) % 360, speed })
    playing.run(75)
    while playing.marbles[i].is_waiting() { _ = playing.advance() }

    // Each bounce magnifies any rounding, which in time takes a marble off the line.
    marks = playing.marbles.flat_map(rolled => rolled.track)
    if marks.any(mark => mark.in_room.cross(plane.toward(line)).abs() > 1e-12) { return }
    expect playing.marbles.all(rolled => rolled.winding.loops() == 0)
  }
}
