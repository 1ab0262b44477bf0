import ../rules/ramp { Ramp }

test "the far side is up the picture, and so is anything that's raised" {
  camera = Camera.fitting(940.0, 2000.0)
  expect (camera.pixel_of(vec(0.1, 0.0)) - vec(570.0, 980.0)).length() < 1e-9
  expect (camera.pixel_of(vec(0.0, 0.1), height: 0.1) - vec(470.0, 840.0)).length() < 1e-9
}

test "a pixel leads back to the point that's drawn there" {
  camera = Camera.fitting(700.0, 500.0)
  point = vec(-0.12, 0.27)
  expect (camera.position_at(camera.pixel_of(point, height: 0.05), height: 0.05) - point).length()
    < 1e-9
}

test "the ramp's knob is always on the canvas, where it can be taken hold of" {
  (width, height) = each((940.0, 2000.0), (2000.0, 800.0))
  for around in 0..360 by 5 {
    inward = (around + 180) % 360
    knob =
      Ramp { around, reach: ramp.longest_reach, aim: inward, speed: ramp.highest_speed }.point(1.0)
    pixel = Camera.fitting(width, height).pixel_of(knob.position, height: knob.height)
    expect 0.0 < pixel.x < width and 0.0 < pixel.y < height
  }
}
