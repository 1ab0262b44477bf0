part of cups

// The triangle inequality, for two mouths and a point that's in both.
proof fn share_no_point(a: Cup, b: Cup, point: Vec) {
  require is_within(point, 1000.0)

  claim not (are_apart(a, b) and a.is_under(point) and b.is_under(point))

  if are_apart(a, b) and a.is_under(point) and b.is_under(point) {
    are_close(a.center, b.center, point)
  }
}

proof fn are_close(a: Vec, b: Vec, point: Vec) {
  require is_within(a, 1.0), is_within(b, 1.0), is_within(point, 2.0)
  require (point - a).length() <= mouth_radius, (point - b).length() <= mouth_radius

  claim (a - b).length() <= 2.0 * outer_radius

  // The parallelogram law, to within rounding.
  spec u = point - a
  spec v = point - b
  prove (
    (a - b).length_squared()
      + (u + v).length_squared()
      - 2.0 * (u.length_squared() + v.length_squared())
  ).abs() <= 1e-9
}
