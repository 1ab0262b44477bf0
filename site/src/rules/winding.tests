import ./plane { at_angle }

fn swing(edit winding: Winding, tenths: Int, contact: Contact) {
  step = tau / 10.0 * F64(tenths.clamp(-1, 1))
  for _ in 0..tenths.abs() { winding.follow(at_angle(0.0), at_angle(step), contact) }
}

test "only whole loops count, in either direction, and only once the marble has gripped" {
  direction = each(1, -1)
  var winding = Winding()
  swing(edit winding, 5 * direction, :slipping)
  swing(edit winding, 10 * direction, :rolling)
  expect winding.loops() == 0
  swing(edit winding, 2 * direction, :slipping)
  expect winding.loops() == 1
}

test "weaving from side to side makes no loop" {
  var winding = Winding()
  for direction in [1, -1, 1, -1] { swing(edit winding, 6 * direction, :rolling) }
  expect winding.loops() == 0
}
