// Draws the ramp: a split bamboo, with a knob at its top and a ring on the clay where a marble
// lands. Its sizes and outlines are public for chute_press.stet, which measures a press by them.
import browser
import ../rules/ball
import ../rules/plane { Vec, toward, vec }
import ../rules/ramp { Ramp, RampPoint }
import ./brush { Pen }
import ./camera { Camera }
import ./colors { Glass }
import ./glass

pub const half_width = 0.016
const piece_count = 10

// The bamboo is painted in bands, from its underside up. `width` is a share of the whole.
pub table Band | width: F64 | lift: F64 | color: Str {
  underside    | 0.8        | -0.012    | "#6b5226"
  wall         | 1.0        | -0.006    | "#8f7135"
  face         | 1.0        | 0.0       | "#d9bd7c"
  groove       | 0.5        | 0.0       | "#bb9a56"
}

pub const edge_width = 0.0035

// The knob's ring, in millimeters.
pub const knob_radius = 22.0
pub const knob_rim = 3.5

// These lie on the wheel, under the marbles.
pub fn draw_shadow(pen: Pen, lens: Camera, shown: Ramp) {
  lens.lay_flat(pen, vec(0.01, -0.004))
  (lip, top) = (shown.point(0.0).position, shown.point(1.0).position)
  pen.begin_path()
  pen.move_to(lip.x, lip.y)
  pen.line_to(top.x + 0.012, top.y)
  brush.stroke(pen, half_width * 2.0, "rgb(25 8 0 / 0.22)")

  lens.lay_flat(pen, shown.spot())
  brush.ring(pen, 0.015, 0.002, colors.chalk)
}

pub fn draw(pen: Pen, lens: Camera, shown: Ramp) {
  pen.reset_transform()
  for share in [0.15, 0.75] { draw_cord(pen, lens, shown.point(share)) }
  for band in Band.all {
    trace(pen, outline_of(lens, shown, band))
    pen.fill_style = band.color
    pen.fill()
  }

  for edge in edges_of(lens, shown) {
    trace(pen, edge)
    brush.stroke(pen, edge_width * lens.scale, "#f3e0aa")
  }
}

// A second ramp, which mustn't be taken for the one that's being shown.
pub fn draw_faintly(pen: Pen, lens: Camera, other: Ramp) {
  pen.save()
  pen.global_alpha = 0.22
  draw(pen, lens, other)
  pen.restore()
}

// The knob holds the next marble, if there is one.
pub fn draw_knob(pen: Pen, lens: Camera, shown: Ramp, in_knob: Glass?) {
  knob = knob_of(shown)
  lens.face(pen, knob.position, height: knob.height)
  brush.disk(pen, knob_radius, "rgb(40 24 12 / 0.85)")
  brush.ring(pen, knob_radius, knob_rim, colors.gold)
  if in_knob is some(tint) { glass.draw_sphere(pen, tint) }
}

// The ramp hangs from the ceiling, by cords that fade into the dark.
fn draw_cord(pen: Pen, lens: Camera, from: RampPoint) {
  bottom = lens.pixel_of(from.position, height: from.height)
  top = lens.pixel_of(from.position, height: from.height + 0.22)
  fade = pen.create_linear_gradient(0, bottom.y, 0, top.y)
  fade.add_color_stop(0, "rgb(243 224 170 / 0.7)")
  fade.add_color_stop(1, "rgb(243 224 170 / 0)")
  pen.fill_style = fade
  pen.fill_rect(top.x, top.y, 0.0014 * lens.scale, bottom.y - top.y)
}

fn trace(pen: Pen, pixels: [Vec]) {
  pen.begin_path()
  for pixel in pixels { pen.line_to(pixel.x, pixel.y) }
}

pub fn knob_of(shown: Ramp) -> RampPoint {
  top = shown.point(1.0)
  RampPoint { ..top, height: top.height + ball.radius }
}

// This ends where it began.
pub fn outline_of(lens: Camera, shown: Ramp, band: Band) -> List<Vec> {
  up = line_along(lens, shown, band.width, band.lift)
  up + line_along(lens, shown, -band.width, band.lift).reversed() + [up[0]]
}

pub fn edges_of(lens: Camera, shown: Ramp) -> List<List<Vec>> {
  [1.0, -1.0].map(side => line_along(lens, shown, side, 0.002))
}

// Pixels from the lip to the top. `side` runs from -1 at one edge to 1 at the other.
fn line_along(lens: Camera, shown: Ramp, side: F64, lift: F64) -> List<Vec> {
  across = toward(shown.aim).perpendicular() * half_width * side
  List.filled_by(piece_count + 1, i => {
    point = shown.point(F64(i) / F64(piece_count))
    lens.pixel_of(point.position + across, height: point.height + lift)
  })
}
