// The marbles.
import browser
import ../rules/ball
import ../rules/marble { Marble }
import ../rules/plane { vec }
import ./brush { Pen }
import ./camera { Camera }
import ./colors { Glass, glass_of }

const size = ball.radius * 1000.0

// The pen has to be drawing in millimeters from the marble's middle, with y downward.
pub fn draw_sphere(pen: Pen, tint: Glass) {
  body = pen.create_radial_gradient(size * 0.25, size * 0.35, size * 0.15, 0, 0, size * 1.1)
  body.add_color_stop(0, tint.slip)
  body.add_color_stop(0.45, tint.light)
  body.add_color_stop(1, tint.dark)
  brush.circle(pen, size)
  pen.fill_style = body
  pen.fill()
  brush.stroke(pen, 0.8, tint.dark)
  brush.haze(pen, size * 0.38, "white", center: vec(-size * 0.36, -size * 0.42))
}

pub fn draw(pen: Pen, lens: Camera, rolled: Marble) {
  lens.face(pen, rolled.ball.position, height: rolled.ball.height + ball.radius)
  draw_sphere(pen, glass_of(rolled.number))
}

pub fn draw_shadow(pen: Pen, lens: Camera, rolled: Marble, ground_height: F64) {
  lens.lay_flat(pen, rolled.ball.position, height: ground_height)
  brush.haze(pen, ball.radius * 1.5, "rgb(25 8 0 / 0.55)", center: vec(0.005, -0.002))
}

pub fn draw_loop_count(pen: Pen, lens: Camera, rolled: Marble) {
  if rolled.stage != :on_wheel or rolled.winding.loops() == 0 { return }
  lens.face(pen, rolled.ball.position, height: ball.radius)
  badge = vec(22.0, -24.0)
  brush.disk(pen, 14.0, "rgb(25 15 10 / 0.85)", center: badge)
  brush.write(pen, "{rolled.winding.loops()}", 19.0, badge + vec(0.0, 1.0))
}
