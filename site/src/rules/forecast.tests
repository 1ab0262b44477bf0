import ./lessons { Lesson }
import ./playable { Playable }

test "a forecast is exactly what the marble then does" (lesson: Lesson, from: Ramp, kicks: u8) {
  var playing = lesson.start()
  for _ in 0..kicks % 5 { playing.kick() }
  playing.run(50)
  expected = forecast(playing.studio, from, 10_000)

  expect playing.roll(from) == expected
}

test "a short forecast gives nothing away" {
  glimpse = forecast(Lesson.by_eye.start().studio, lessons.first_ramp, 100)
  expect glimpse.stage == :on_wheel and glimpse.track.size == 100
}
