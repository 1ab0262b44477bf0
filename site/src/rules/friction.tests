import ./plane { vec }

test "the same slip is stopped by firm clay and goes on over wet" {
  slip = vec(0.06, -0.08)
  expect friction(:firm, slip).contact == :rolling
  expect friction(:wet, slip).contact == :slipping
}

test "even firm clay lets a marble skid when it lands on a fast wheel" {
  skid = friction(:firm, vec(0.0, -1.5))
  expect skid.contact == :slipping
  expect skid.push.x == 0.0 and skid.push.y.is_near(0.5 * 9.81 / 120.0, 1e-12)
}

expect friction(:wet, vec(0.0, 0.0)).contact == :rolling
