import ./lessons { Lesson, first_ramp }
import ./playable { Playable }
import ./ramp { Ramp }

test "every lesson is won by its hints, even if each marble goes a little early or late" {
  lesson = Lesson.all[each(0..8)]
  error = each(-1.0, -0.5, 0.0, 0.5, 1.0)
  var playing = lesson.start()
  for cup in 0..playing.studio.cups.all.size {
    expect verdict(playing) == :undecided and first_empty_cup(playing) == cup
    playing.spin_to(lesson.hint(cup).rpm + error)
    playing.roll(lesson.hint(cup).ramp)
  }

  expect verdict(playing) == :won(playing.studio.cups.all.size)
}

test "a marble that drops in without looping doesn't fill the cup" {
  var playing = Lesson.first_circle.start()
  playing.roll(Ramp { around: 0, reach: 0, aim: 200, speed: 30 })
  expect playing.marbles[0].stage == :in_cup(0) and verdict(playing) == :undecided

  playing.spin_to(60.0)
  playing.roll(first_ramp)
  expect verdict(playing) == :won(2)
}

test "a marble that's still rolling at the win counts only if it was rolled before the winner" {
  winner = Ramp { around: 0, reach: 100, aim: 0, speed: 20 }
  dawdler = Ramp { around: 180, reach: 0, aim: 180, speed: 5 }
  (shots, marbles) = each(([winner, dawdler], 1), ([dawdler, winner], 2))
  standing = Cups.of([cups.Cup(0, 0)]) else panic("one cup has room")
  var playing = Round(marble.Studio { ..Lesson.first_circle.start().studio, cups: standing }, 7)
  for from in shots {
    playing.release(from)
    playing.run(100)
  }

  while playing.tally().rolling == 2 { _ = playing.advance() }
  expect playing.tally().rolling == 1 and verdict(playing) == :won(marbles)
}

// Its path turns 1.9 times round, and the Honey cup asks for 2 loops.
test "a marble that a bounce has turned back short of its loops doesn't fill the cup" {
  var playing = Lesson.quarter_turn.start()
  for _ in 0..3 { playing.kick() }
  for from in [
    Ramp { around: 290, reach: 40, aim: 240, speed: 24 },
    Ramp { around: 90, reach: 110, aim: 110, speed: 18 },
  ] {
    playing.run(120)
    playing.release(from)
  }

  playing.run_to_the_end()
  expect playing.marbles[1].stage == :in_cup(2)
  expect playing.marbles[1].winding.loops() == 1 and filler(playing, 2) is none
}

test "a round is lost only when the last marble has ended" {
  var playing = Lesson.first_circle.start()
  for _ in 0..6 { playing.roll(first_ramp) }
  playing.release(first_ramp)
  expect verdict(playing) == :undecided
  playing.run(600)
  expect verdict(playing) == :lost
}

expect [0, 1, 2, 3, 4].map(misses => stars(misses, false)) == [3, 3, 2, 2, 1]
expect [0, 1, 2, 3, 4].map(misses => stars(misses, true)) == [2, 2, 2, 2, 1]
