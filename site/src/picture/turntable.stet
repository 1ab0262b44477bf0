// The wheel as it's seen from the room: its shadow, its flywheel and its head.
import browser
import math { pi, tau }
import ../rules/clay { Clay }
import ../rules/falling { floor_height }
import ../rules/plane { at_angle, origin, vec }
import ../rules/wheel { Wheel, radius }
import ./brush { Pen }
import ./camera { Camera, depth_scale, drop_of }
import ./slab { Slab }

const head_thickness = 0.028
const stud_count = 12

// This goes under the cups.
pub fn draw_base(pen: Pen, lens: Camera) {
  lens.lay_flat(pen, origin, height: floor_height)
  brush.haze(pen, 0.4, "rgb(0 0 0 / 0.6)", center: vec(0.02, -0.01), core: 0.65)
  draw_side(pen, lens, 0.275, floor_height + 0.04, 0.04, "#5b5650", "#1e1b19")
  lens.lay_flat(pen, origin, height: floor_height + 0.04)
  brush.disk(pen, 0.275, "#171311")
}

pub fn draw_head(pen: Pen, lens: Camera, turning: Wheel, surface: Clay, face: Slab) {
  draw_side(pen, lens, radius, 0.0, head_thickness, "#8a6038", "#33200f")
  draw_studs(pen, lens, turning.angle)

  lens.lay_flat(pen, origin)
  pen.rotate(turning.angle)
  face.draw(pen, surface)

  // The light comes from the room, so it doesn't turn.
  lens.lay_flat(pen, origin)
  light = pen.create_linear_gradient(-radius, radius, radius, -radius)
  light.add_color_stop(0.1, "rgb(255 235 205 / 0.16)")
  light.add_color_stop(0.5, "rgb(255 235 205 / 0)")
  light.add_color_stop(0.5, "rgb(30 10 0 / 0)")
  light.add_color_stop(1, "rgb(30 10 0 / 0.22)")
  brush.circle(pen, radius)
  pen.fill_style = light
  pen.fill()
  brush.stroke(pen, 0.003, "#cf946c")
}

fn draw_side(pen: Pen, lens: Camera, size: F64, top: F64, thickness: F64, light: Str, dark: Str) {
  lens.face(pen, origin, height: top)
  half_width = size * 1000.0
  pen.begin_path()
  pen.ellipse(0, 0, half_width, half_width * depth_scale, 0, pi, tau)
  pen.ellipse(0, drop_of(thickness), half_width, half_width * depth_scale, 0, 0, pi)
  brush.fill_rounded(pen, half_width, light, dark)
}

fn draw_studs(pen: Pen, lens: Camera, angle: F64) {
  for i in 0..stud_count {
    stud = at_angle(angle + F64(i) * tau / F64(stud_count)) * radius
    if stud.y > -0.05 { continue }
    lens.face(pen, stud, height: -head_thickness * 0.55)
    brush.disk(pen, 3.0, "#d9b36a")
  }
}
