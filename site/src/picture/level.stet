// A dial on the floor, which points downhill if the wheel is tilted.
import browser
import ../rules/ball { Tilt }
import ../rules/falling { floor_height }
import ../rules/plane { angle_of, toward, vec }
import ./brush { Pen }
import ./camera { Camera }
import ./colors

const place = vec(-0.39, -0.27)

// Tilt's slider shows this too.
pub fn label(slope: Tilt) -> Text {
  if slope.tenths == 0 { "level" } else { "0.{slope.tenths}°" }
}

pub fn draw(pen: Pen, lens: Camera, slope: Tilt) {
  if slope.tenths == 0 { return }
  lens.lay_flat(pen, place, height: floor_height)
  brush.disk(pen, 0.04, "rgb(20 14 10 / 0.7)")
  brush.ring(pen, 0.04, 0.003, "#c99a4e")

  pen.rotate(angle_of(toward(slope.downhill)))
  pen.begin_path()
  for tail in [vec(-0.026, 0.0), vec(0.01, 0.013), vec(0.01, -0.013)] {
    pen.move_to(tail.x, tail.y)
    pen.line_to(0.026, 0)
  }

  brush.stroke(pen, 0.005, colors.chalk)
  lens.face(pen, place, height: floor_height)
  brush.write(pen, "{label(slope)} downhill", 19.0, vec(0.0, 50.0))
}
