import ./lessons { Lesson }

test "a forecast is exactly what the marble then does" (lesson: Lesson, from: Ramp, kicks: u8) {
  var playing = lesson.start()
  for _ in 0..kicks % 5 { playing.kick() }
  for _ in 0..50 { _ = playing.advance() }
  expected = forecast(playing.studio, from, 10_000)

  playing.release(from)
  while playing.tally().rolling > 0 { _ = playing.advance() }
  expect playing.marbles[0] == expected
}

test "a short forecast gives nothing away" {
  glimpse = forecast(Lesson.by_eye.start().studio, lessons.first_ramp, 100)
  expect glimpse.stage == :on_wheel and glimpse.track.size == 100
}
