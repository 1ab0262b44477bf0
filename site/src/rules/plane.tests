import math { pi }

fn is_near(a: Vec, b: Vec) -> Bool { (a - b).length() < 1e-9 }

test "bearings go clockwise from the far side" {
  expect is_near(toward(0), vec(0.0, 1.0))
  expect is_near(toward(90), vec(1.0, 0.0))
  expect is_near(toward(270), vec(-1.0, 0.0))
}

test "every bearing is read back from its direction" {
  for bearing in 0..360 { expect bearing_of(toward(bearing) * 0.2) == bearing }
}

test "after a quarter turn, the clay that was on the right is at the far side" {
  quarter = Turn(pi / 2.0)
  expect is_near(quarter.to_room(vec(0.2, 0.0)), vec(0.0, 0.2))
  expect is_near(quarter.to_clay(vec(0.0, 0.2)), vec(0.2, 0.0))
}

expect angle_between(vec(1.0, 0.0), vec(0.0, -3.0)).is_near(-pi / 2.0, 1e-12)
