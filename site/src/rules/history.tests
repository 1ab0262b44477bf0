import ./lessons { Lesson, first_ramp }
import ./plane { vec }
import ./playable { Playable }

fn repeated(recording: Recording) -> Round {
  var playing = copy recording.start
  for step in recording.steps { repeat(edit playing, step) }
  playing
}

const off_the_edge = Ramp { around: 90, reach: 200, aim: 90, speed: 35 }

test "a recording brings the round from its marble's release to its end, and then takes no more" {
  var played = History(Lesson.free_play.start())
  for move in [Move.kick, :release(first_ramp), :kick, :set_tilt(Tilt { tenths: 3 })] {
    played.play(move)
  }

  while played.last_ended is none { _ = played.advance(vec(0.0, 0.2)) }
  at_end = played.round
  expect played.recordings[0].steps.size == at_end.marbles[0].age

  played.play(:reverse)
  played.run(10)
  expect repeated(played.recordings[0]) == at_end
}

test "a release that's refused gets no recording" {
  var played = History(Lesson.free_play.start())
  for _ in 0..2 { played.play(:release(first_ramp)) }
  expect played.recordings.size == 1
}

test "the marble that ended last needn't be the one that was rolled last" {
  var played = History(Lesson.free_play.start())
  played.play(:release(first_ramp))
  played.run(72)
  played.play(:release(off_the_edge))
  expect played.last_ended is none
  played.run(150)
  expect played.last_ended == 1
  played.run(300)
  expect played.last_ended == 0
}
