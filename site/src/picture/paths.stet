// Paths through the room, which stay where they are while the clay turns beneath them.
import browser
import ../rules/cups
import ../rules/goal
import ../rules/marble { Marble }
import ../rules/mark { Mark }
import ../rules/plane { origin }
import ../rules/round { Round }
import ../rules/wheel { ticks_a_second }
import ./brush { Pen }
import ./camera { Camera }
import ./colors { glass_of }

// One marble's whole path stays, to learn from. The others just have tails as they roll.
pub fn draw_paths(pen: Pen, lens: Camera, marbles: [Marble], featured: Int) {
  lens.lay_flat(pen, origin)
  for i, rolled in marbles {
    if rolled.stage.is_end() or i == featured { continue }
    draw_path(pen, rolled.track[max(0, rolled.track.size - 2 * ticks_a_second)..], i)
  }

  if marbles.get(featured) is some(rolled) { draw_path(pen, rolled.track, rolled.number) }
}

fn draw_path(pen: Pen, marks: [Mark], number: Size) {
  trace_path(pen, marks)
  brush.stroke(pen, 0.0085, "rgb(35 14 6 / 0.6)")
  brush.stroke(pen, 0.0045, glass_of(number).light)
}

fn trace_path(pen: Pen, marks: [Mark]) {
  pen.begin_path()
  for mark in marks { pen.line_to(mark.in_room.x, mark.in_room.y) }
}

// The dotted line, and if it's long enough, a halo on the cup that it fills or a cross. Dots that
// lie over a real path have dark edges, so that they show even on a white one.
pub fn draw_guide(
  pen: Pen,
  lens: Camera,
  ghost: Marble,
  playing: Round,
  is_over_path: Bool = false,
) {
  pen.save()

  // The next marble's line keeps out of the way of one that's rolling.
  if not is_over_path and playing.tally().rolling > 0 { pen.global_alpha = 0.3 }
  is_good = goal.would_fill(playing, ghost)
  (color, width) = if is_good { (colors.gold, 0.0065) } else { (colors.chalk, 0.0042) }
  lens.lay_flat(pen, origin)
  trace_path(pen, ghost.track)
  pen.set_line_dash([0.0, 0.011])
  if is_over_path { brush.stroke(pen, width + 0.002, "rgb(35 14 6 / 0.85)") }
  brush.stroke(pen, width, color)
  pen.set_line_dash([])

  if is_good and ghost.stage is :in_cup(cup) {
    lens.lay_flat(pen, playing.studio.cups.all[cup].center, height: ghost.ball.height)
    brush.ring(pen, cups.mouth_radius + 0.012, 0.005, color)
  } else if ghost.stage.is_end() and not ghost.was_flicked() {
    lens.lay_flat(pen, ghost.ball.position, height: ghost.ball.height)
    draw_cross(pen, color)
  }

  pen.restore()
}

fn draw_cross(pen: Pen, color: Str) {
  pen.begin_path()
  for lean in [-0.009, 0.009] {
    pen.move_to(-0.009, -lean)
    pen.line_to(0.009, lean)
  }

  brush.stroke(pen, 0.004, color)
}
