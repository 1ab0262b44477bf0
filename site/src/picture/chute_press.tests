// A press is judged here by a cloud of points on the bamboo, which is worked out afresh.
import ../rules/plane { toward }

type ScreenWidth = Int where 220 <= it <= 2200

// The points are at most 2 mm apart, on the top and the two layers of the underside.
fn bamboo_pixels(lens: Camera, shown: Ramp) -> List<Vec> {
  across = toward(shown.aim).perpendicular()
  var pixels = List<Vec>()
  for i in 0..=100 {
    point = shown.point(F64(i) / 100.0)
    for (width, lift) in [(0.0175, 0.002), (0.016, -0.006), (0.0128, -0.012)] {
      for side in -9..=9 {
        position = point.position + across * (width * F64(side) / 9.0)
        pixels.push(lens.pixel_of(position, height: point.height + lift))
      }
    }
  }

  pixels
}

test "a press takes the part that's drawn there, or the nearer one if it's within reach" (
  shown: Ramp,
  width: ScreenWidth,
) {
  lens = Camera.fitting(F64(width), F64(width))
  millimeter = lens.scale / 1000.0
  top = shown.point(1.0)
  knob = lens.pixel_of(top.position, height: top.height + 0.0135)
  bamboo = bamboo_pixels(lens, shown)
  spine = List
    .filled_by(20, i => shown.point(F64(i) / 20.0))
    .map(point => lens.pixel_of(point.position, height: point.height))

  // These spiral out from the knob, and from the middle of the bamboo.
  for i in 0..120 {
    from = if i % 3 == 0 { spine[10] } else { knob }
    pixel = from + plane.at_angle(F64(i) * 2.39996) * (F64(i) / 120.0 * (30.0 + 30.0 * millimeter))
    taken = part_at(lens, shown, pixel)
    is_in_reach = (pixel - knob).length() <= max(28.0, 25.5 * millimeter)
      or spine.any(point => (pixel - point).length() <= max(22.0, 20.0 * millimeter))
    expect (taken is not none) == is_in_reach
    if not is_in_reach { continue }

    to_knob = (pixel - knob).length() - 23.75 * millimeter
    var to_bamboo = 1e9
    for point in bamboo { to_bamboo = min(to_bamboo, (pixel - point).length()) }
    if to_knob <= 0.0 or to_knob < to_bamboo - 2.0 * millimeter { expect taken == :knob }
    if to_knob > to_bamboo + 0.5 * millimeter { expect taken == :body }
  }
}
