// The clay as it comes out of the kiln: the same tracks, under a dark glaze.
import browser
import math { tau }
import ../rules/clay
import ../rules/plane { at_angle, vec }
import ../rules/round { Round }
import ../rules/wheel { radius }
import ./brush { Pen }
import ./colors { glass_of }
import ./slab

pub const size = 1200
const outer_radius = 0.335

pub fn draw(pen: Pen, played: Round) {
  half = F64(size) / 2.0
  scale = half / (outer_radius + 0.002)
  pen.set_transform(scale, 0, 0, -scale, half, half)
  pen.line_cap = :round
  pen.line_join = :round
  draw_glaze(pen)
  slab.trace_smears(pen, played.studio.clay, 0.0)
  brush.stroke(pen, 2.0 * clay.smear_half_width, "rgb(90 170 180 / 0.28)")
  for rolled in played.marbles { slab.paint_track(pen, rolled.track, glass_of(rolled.number)) }
  draw_rim(pen)
}

fn draw_glaze(pen: Pen) {
  brush.disk(pen, outer_radius, "#0d1730")
  brush.haze(pen, radius * 1.05, "#24427f", core: 0.0)
  brush.haze(pen, 0.2, "rgb(255 255 255 / 0.09)", center: vec(-0.08, 0.1), core: 0.0)
}

fn draw_rim(pen: Pen) {
  brush.ring(pen, radius + 0.002, 0.002, colors.gold)
  brush.ring(pen, outer_radius - 0.003, 0.006, "#c99a4e")
  for i in 0..72 {
    bead = at_angle(F64(i) * tau / 72.0) * (radius + 0.016)
    brush.disk(pen, if i % 3 == 0 { 0.0035 } else { 0.0016 }, colors.gold, center: bead)
  }
}
