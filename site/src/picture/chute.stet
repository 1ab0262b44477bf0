// The ramp: a split bamboo, with a knob at its top and a ring on the clay where a marble lands.
import browser
import ../rules/ball
import ../rules/plane { Vec, toward, vec }
import ../rules/ramp { Ramp, RampPoint }
import ./brush { Pen }
import ./camera { Camera }
import ./colors { Glass }
import ./glass

const half_width = 0.016
const piece_count = 10

// The knob's ring, in millimeters.
const knob_radius = 22.0
const knob_rim = 3.5

// The bamboo's edges and underside stand out this far beyond its width.
const overhang = 0.004

// However small the parts are drawn, these are big enough for a finger, in pixels.
const knob_reach = 28.0
const body_reach = 22.0

// These lie on the wheel, under the marbles.
pub fn draw_shadow(pen: Pen, lens: Camera, shown: Ramp) {
  lens.lay_flat(pen, vec(0.01, -0.004))
  (lip, top) = (shown.point(0.0).position, shown.point(1.0).position)
  pen.begin_path()
  pen.move_to(lip.x, lip.y)
  pen.line_to(top.x + 0.012, top.y)
  brush.stroke(pen, half_width * 2.0, "rgb(25 8 0 / 0.22)")

  lens.lay_flat(pen, shown.spot())
  brush.ring(pen, 0.015, 0.002, colors.chalk)
}

pub fn draw(pen: Pen, lens: Camera, shown: Ramp) {
  pen.reset_transform()
  across = toward(shown.aim).perpendicular() * half_width
  for share in [0.15, 0.75] { draw_cord(pen, lens, shown.point(share)) }
  fill_band(pen, lens, shown, across * 0.8, -0.012, "#6b5226")
  fill_band(pen, lens, shown, across, -0.006, "#8f7135")
  fill_band(pen, lens, shown, across, 0.0, "#d9bd7c")
  fill_band(pen, lens, shown, across * 0.5, 0.0, "#bb9a56")
  for side in [across, -across] {
    pen.begin_path()
    trace_edge(pen, lens, shown, side, 0.002, false)
    brush.stroke(pen, 0.0035 * lens.scale, "#f3e0aa")
  }
}

// A second ramp, which mustn't be taken for the one that's being shown.
pub fn draw_faintly(pen: Pen, lens: Camera, other: Ramp) {
  pen.save()
  pen.global_alpha = 0.22
  draw(pen, lens, other)
  pen.restore()
}

// The knob holds the next marble, if there is one.
pub fn draw_knob(pen: Pen, lens: Camera, shown: Ramp, waiting: Glass?) {
  knob = knob_of(shown)
  lens.face(pen, knob.position, height: knob.height)
  brush.disk(pen, knob_radius, "rgb(40 24 12 / 0.85)")
  brush.ring(pen, knob_radius, knob_rim, colors.gold)
  if waiting is some(tint) { glass.draw_sphere(pen, tint) }
}

fn knob_of(shown: Ramp) -> RampPoint {
  top = shown.point(1.0)
  RampPoint { ..top, height: top.height + ball.radius }
}

pub type Part = knob | body

// The part that a press takes hold of.
pub fn part_at(lens: Camera, shown: Ramp, pixel: Vec) -> Part? {
  if is_on_knob(lens, shown, pixel, knob_reach) { return :knob }
  if is_on_body(lens, shown, pixel, body_reach) { :body } else { none }
}

pub fn covers(lens: Camera, shown: Ramp, pixel: Vec) -> Bool {
  is_on_knob(lens, shown, pixel, 0.0) or is_on_body(lens, shown, pixel, 0.0)
}

// These say whether a pixel is on a part as it's drawn, or within `reach` pixels of its middle.
fn is_on_knob(lens: Camera, shown: Ramp, pixel: Vec, reach: F64) -> Bool {
  distance(lens, knob_of(shown), pixel)
    <= max(reach, (knob_radius + knob_rim) / 1000.0 * lens.scale)
}

fn is_on_body(lens: Camera, shown: Ramp, pixel: Vec, reach: F64) -> Bool {
  List
    .filled_by(20, i => shown.point(F64(i) / 20.0))
    .any(point => distance(lens, point, pixel) <= max(reach, (half_width + overhang) * lens.scale))
}

fn distance(lens: Camera, point: RampPoint, pixel: Vec) -> F64 {
  (lens.pixel_of(point.position, height: point.height) - pixel).length()
}

// The ramp hangs from the ceiling, by cords that fade into the dark.
fn draw_cord(pen: Pen, lens: Camera, from: RampPoint) {
  bottom = lens.pixel_of(from.position, height: from.height)
  top = lens.pixel_of(from.position, height: from.height + 0.22)
  fade = pen.create_linear_gradient(0, bottom.y, 0, top.y)
  fade.add_color_stop(0, "rgb(243 224 170 / 0.7)")
  fade.add_color_stop(1, "rgb(243 224 170 / 0)")
  pen.fill_style = fade
  pen.fill_rect(top.x, top.y, 0.0014 * lens.scale, bottom.y - top.y)
}

fn fill_band(pen: Pen, lens: Camera, shown: Ramp, side: Vec, lift: F64, color: Str) {
  pen.begin_path()
  trace_edge(pen, lens, shown, side, lift, false)
  trace_edge(pen, lens, shown, -side, lift, true)
  pen.fill_style = color
  pen.fill()
}

fn trace_edge(pen: Pen, lens: Camera, shown: Ramp, side: Vec, lift: F64, from_top: Bool) {
  for i in 0..=piece_count {
    point = shown.point(F64(if from_top { piece_count - i } else { i }) / F64(piece_count))
    pixel = lens.pixel_of(point.position + side, height: point.height + lift)
    pen.line_to(pixel.x, pixel.y)
  }
}
