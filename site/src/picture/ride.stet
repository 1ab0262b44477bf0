// The clay from above, as it looks to someone who rides on the wheel.
import browser
import ../rules/round { Round }
import ../rules/wheel { radius }
import ./brush { Pen }
import ./colors { glass_of }
import ./glass
import ./slab { Slab }

// The canvas is this many meters across, which leaves room for a marble that's at the edge.
const view_width = 0.63

pub fn draw(pen: Pen, playing: Round, face: Slab) {
  (width, height) = brush.wipe(pen)
  scale = min(width, height) / view_width
  pen.set_transform(scale, 0, 0, -scale, width / 2.0, height / 2.0)
  face.draw(pen, playing.studio.clay)
  brush.ring(pen, radius, 0.004, "#cf946c")

  for rolled in playing.marbles {
    if rolled.stage != :on_wheel { continue }
    mark = rolled.track.last() else continue
    pen.save()
    pen.translate(mark.on_clay.x, mark.on_clay.y)
    pen.scale(0.001, -0.001)
    glass.draw_sphere(pen, glass_of(rolled.number))
    pen.restore()
  }
}
