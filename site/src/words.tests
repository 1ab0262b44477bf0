import ./rules/history { History }
import ./rules/lessons { Lesson, first_ramp }
import ./rules/playable { Playable, coasting }
import ./rules/ramp { Ramp }
import ./rules/replay { Replay }

fn review_of(played: History, number: Size) -> Text {
  review(Replay(played.recordings[number], number).at_end, number)
}

fn readouts(played: History, moments: [Size]) -> List<Text> {
  var replay = Replay(played.recordings[0], 0), lines = List<Text>()
  for moment in moments {
    replay.wind_to(moment)
    lines.push(readout(replay.shown, 0))
  }

  lines
}

test "a miss is measured from where the marble came down, however far it then rolls" {
  var played = History(coasting(:long_way, 70.0))
  played.roll(first_ramp)
  played.spin_to(10.0)
  expect review_of(played, 0)
    == "Marble 1 made 2 loops and fell on the floor. It came down 39° counterclockwise of the Cobalt cup. It was 1 loop short."
  expect readouts(played, [0, 71, 72, 600, 1270, 1271]) == [
    "0.00 s · 70 rpm · no loops · on the ramp",
    "0.59 s · 68 rpm · no loops · on the ramp",
    "0.60 s · 68 rpm · no loops · slipping on firm clay",
    "5.00 s · 54 rpm · 1 loop · rolling on firm clay",
    "10.58 s · 41 rpm · 2 loops · in the air",
    "10.59 s · 41 rpm · 2 loops · on the floor",
  ]
}

test "a miss is measured to the nearest cup that was unfilled at the time" {
  var played = History(coasting(:by_eye, 60.0))
  played.roll(first_ramp)
  played.spin_to(79.0)
  played.roll(Ramp { aim: 175, speed: 22, around: 135, reach: 200 })
  played.spin_to(60.0)
  played.roll(first_ramp)
  expect [0, 1, 2].map(number => review_of(played, number)) == [
    "Marble 1 made 1 loop and fell on the floor. It came down 89° clockwise of the Celadon cup. It was 1 loop short.",
    "Marble 2 made 2 loops and landed in the Celadon cup.",
    "Marble 3 made 1 loop and fell on the floor. It came down 121° counterclockwise of the Cobalt cup.",
  ]
}

// On a still wheel, a marble from the axis comes down where it's aimed.
fn straight(aim: Int) -> Ramp { Ramp { around: 0, reach: 0, aim, speed: 30 } }

test "a miss goes the shorter way round, and a tie goes to the cup that's listed first" {
  (lesson, aim, expected) = each(
    (Lesson.free_play, 0, "30° counterclockwise of the Cobalt cup."),
    (Lesson.free_play, 60, "30° clockwise of the Cobalt cup."),
    (Lesson.free_play, 61, "29° counterclockwise of the Celadon cup."),
    (Lesson.free_play, 359, "29° clockwise of the Oxblood cup."),
    (Lesson.by_eye, 35, "75° clockwise of the Cobalt cup. It was 1 loop short."),
    (Lesson.long_way, 350, "50° counterclockwise of the Celadon cup. It was 4 loops short."),
    (Lesson.first_circle, 20, "180° clockwise of the Cobalt cup. It was 1 loop short."),
    (Lesson.first_circle, 21, "179° counterclockwise of the Cobalt cup. It was 1 loop short."),
  )
  var played = History(lesson.start())
  played.roll(straight(aim))
  expect review_of(played, 0)
    == "Marble 1 made no loops and fell on the floor. It came down {expected}"
}

test "a cup that holds only a marble with too few loops is still unfilled" {
  var played = History(Lesson.first_circle.start())
  for aim in [200, 170] { played.roll(straight(aim)) }
  expect review_of(played, 0) == "Marble 1 made no loops, but the Cobalt cup asks for 1."
  expect review_of(played, 1).contains("30° counterclockwise of the Cobalt cup.")
}

test "nothing is added if every cup was filled" {
  var played = History(coasting(:first_circle, 60.0))
  played.roll(first_ramp)
  played.play(:reverse)
  played.roll(first_ramp)
  expect review_of(played, 1) == "Marble 2 made no loops and fell on the floor."
}

test "nothing is added for a flicked marble" {
  var played = History(coasting(:long_way, 100.0))
  played.play(:release(Ramp { around: 270, reach: 17, aim: 0, speed: 5 }))
  while played.last_ended is none {
    played.play(:kick)
    _ = played.advance(none)
  }

  expect review_of(played, 0) == "Marble 1 stayed for 30 seconds, so it was flicked to the floor."
}

test "the readout says what the marble is doing, and on which clay" {
  var played = History(coasting(:wet_ring, 70.0))
  played.roll(first_ramp)
  expect readouts(played, [36, 360, 480]) == [
    "0.30 s · 69 rpm · no loops · on the ramp",
    "3.00 s · 60 rpm · no loops · rolling on firm clay",
    "4.00 s · 57 rpm · no loops · slipping on wet clay",
  ]
}

test "on a still wheel, a marble rolls from the moment that it lands, even on wet clay" {
  var played = History(Lesson.wet_ring.start())
  played.roll(Ramp { ..first_ramp, reach: 170 })
  expect readouts(played, [72]) == ["0.60 s · 0 rpm · no loops · rolling on wet clay"]
}
