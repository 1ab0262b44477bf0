import ./ball { Tilt }
import ./history { History }
import ./lessons { Lesson, first_ramp }
import ./mark
import ./plane { vec }
import ./playable { Playable }

fn course_of(rolled: Marble) -> (marble.Stage, Int, Size, List<mark.Mark>) {
  (rolled.stage, rolled.age, rolled.winding.loops(), rolled.track)
}

test "it starts as the very roll that was made, whatever has been done to the wheel since" (
  lesson: Lesson,
  from: Ramp,
  kicks: u8,
  delay: u8,
) {
  var played = History(lesson.start())
  played.roll(first_ramp)
  for _ in 0..kicks % 5 { played.play(:kick) }
  played.run(40, sponge: vec(0.1, 0.0))
  played.run(80 + Int(delay))
  real = played.roll(from)

  played.play(:set_tilt(Tilt { tenths: 5 }))
  played.play(:reverse)
  played.play(:kick)
  played.run(200, sponge: vec(0.2, 0.0))
  trial = WhatIf.as_rolled(played.recordings[1].start, 1, played.round.studio.cups)
  expect trial.shot() == real.shot and course_of(trial.line()) == course_of(real)
}

// The first marble is let go in the middle of a kick, which the line has to leave out.
test "the line is what a marble does on a coasting wheel, with the sliders anywhere" (
  lesson: Lesson,
  from: Ramp,
  rpm: Rpm,
  turn: Swing,
) {
  var played = History(lesson.start())
  for _ in 0..3 { played.play(:kick) }
  played.run(70)
  then = played.round.studio
  played.play(:release(from))
  line = WhatIf { ..WhatIf.as_rolled(played.recordings[0].start, 0, then.cups), rpm, turn }.line()

  // The wheel was at 55.08 rpm.
  turning = then.wheel.coasting_at(if rpm == 55 { then.wheel.rpm } else { F64(rpm) })
  expect turning.angle == then.wheel.angle and turning.spin == then.wheel.spin
  expect turning.foot == :lifted and then.wheel.foot != :lifted
  var again = History(Round(Studio { ..then, wheel: turning }, 1))
  swung = Ramp {
    ..from,
    around: (from.around + turn + 360) % 360,
    aim: (from.aim + turn + 360) % 360,
  }

  expect course_of(line) == course_of(again.roll(swung))
}
