// Which part of the ramp a press takes. That's two questions, and each has its own measure.
//
// Whether a press is the ramp's at all goes by a margin, which is simple and generous, since a
// near miss shouldn't throw the ramp across the clay. Which part it takes goes by the paint itself,
// since on a phone the knob's margin covers most of the bamboo.
import ../rules/plane { Vec }
import ../rules/ramp { Ramp, RampPoint }
import ./camera { Camera }
import ./chute { Band, edge_width, half_width, knob_radius, knob_rim }
import ./shapes

pub type Part = knob | body

// However small the parts are drawn, their margins are big enough for a finger. These are in
// pixels from a part's middle.
const knob_reach = 28.0
const body_reach = 22.0

// In meters. The gold rim is centered on the knob's radius, so the paint ends half a rim outside
// that. The margin takes in a whole rim, which leaves some to spare.
const knob_paint = (knob_radius + knob_rim / 2.0) / 1000.0
const knob_margin = (knob_radius + knob_rim) / 1000.0

// The bamboo's edges and underside stand out up to 4 mm beyond its width.
const body_margin = half_width + 0.004

// A press takes the part that shows there, or from just outside, the one whose paint is nearer.
pub fn part_at(lens: Camera, shown: Ramp, pixel: Vec) -> Part? {
  if not is_in_margin(lens, shown, pixel, knob_reach, body_reach) { return none }
  is_knob_nearer = gap_to_knob(lens, shown, pixel) <= gap_to_bamboo(lens, shown, pixel)
  if is_knob_nearer { :knob } else { :body }
}

// The margin without any room for a finger, which is a few millimeters more than is drawn.
pub fn covers(lens: Camera, shown: Ramp, pixel: Vec) -> Bool {
  is_in_margin(lens, shown, pixel, 0.0, 0.0)
}

// The margin is a disk round the knob, and a row of disks down the middle of the bamboo. Their
// radii are at least `knob_pixels` and `body_pixels`.
fn is_in_margin(lens: Camera, shown: Ramp, pixel: Vec, knob_pixels: F64, body_pixels: F64) -> Bool {
  distance(lens, chute.knob_of(shown), pixel) <= max(knob_pixels, knob_margin * lens.scale)
    or List
      .filled_by(20, i => shown.point(F64(i) / 20.0))
      .any(point => distance(lens, point, pixel) <= max(body_pixels, body_margin * lens.scale))
}

// In pixels from the knob's paint. It's negative on the knob.
fn gap_to_knob(lens: Camera, shown: Ramp, pixel: Vec) -> F64 {
  distance(lens, chute.knob_of(shown), pixel) - knob_paint * lens.scale
}

// In pixels from the bamboo's paint. It's 0 on the bamboo, so the knob wins where it's drawn over
// that.
fn gap_to_bamboo(lens: Camera, shown: Ramp, pixel: Vec) -> F64 {
  to_bands =
    Band.all.map(band => shapes.distance_to_area(chute.outline_of(lens, shown, band), pixel))
  to_edges = chute.edges_of(lens, shown)
    .map(edge => shapes.distance_to_line(edge, pixel) - edge_width / 2.0 * lens.scale)
  max(0.0, (to_bands + to_edges).min() else panic("the bamboo has bands"))
}

fn distance(lens: Camera, point: RampPoint, pixel: Vec) -> F64 {
  (lens.pixel_of(point.position, height: point.height) - pixel).length()
}
