// Paths through the room, which stay where they are while the clay turns beneath them.
import browser
import ../rules/cups
import ../rules/goal
import ../rules/marble { Marble }
import ../rules/mark { Mark }
import ../rules/plane { origin }
import ../rules/round { Round }
import ../rules/wheel { ticks_a_second }
import ./brush { Pen }
import ./camera { Camera }
import ./colors { glass_of }

// One marble's whole path stays, to learn from. The others just have tails as they roll.
pub fn draw_paths(pen: Pen, lens: Camera, marbles: [Marble], featured: Int) {
  lens.lay_flat(pen, origin)
  for i, rolled in marbles {
    if rolled.stage.is_end() or i == featured { continue }
    draw_path(pen, rolled.track[max(0, rolled.track.size - 2 * ticks_a_second)..], i)
  }

  if marbles.get(featured) is some(rolled) { draw_path(pen, rolled.track, rolled.number) }
}

fn draw_path(pen: Pen, marks: [Mark], number: Size) {
  trace_path(pen, marks)
  brush.stroke(pen, 0.0085, "rgb(35 14 6 / 0.6)")
  brush.stroke(pen, 0.0045, glass_of(number).light)
}

fn trace_path(pen: Pen, marks: [Mark]) {
  pen.begin_path()
  for mark in marks { pen.line_to(mark.in_room.x, mark.in_room.y) }
}

// The dotted line, and if it's long enough, a halo on the cup that it fills or a cross.
pub fn draw_guide(pen: Pen, lens: Camera, ghost: Marble, playing: Round) {
  pen.save()

  // It keeps out of the way of a marble that's rolling.
  if playing.tally().rolling > 0 { pen.global_alpha = 0.3 }
  is_good = goal.would_fill(playing, ghost)
  color = if is_good { colors.gold } else { colors.chalk }
  lens.lay_flat(pen, origin)
  trace_path(pen, ghost.track)
  pen.set_line_dash([0.0, 0.011])
  brush.stroke(pen, if is_good { 0.0065 } else { 0.0042 }, color)
  pen.set_line_dash([])

  if is_good and ghost.stage is :in_cup(cup) {
    lens.lay_flat(pen, playing.studio.cups.all[cup].center, height: ghost.ball.height)
    brush.ring(pen, cups.mouth_radius + 0.012, 0.005, color)
  } else if ghost.stage.is_end() and not ghost.was_flicked() {
    lens.lay_flat(pen, ghost.ball.position, height: ghost.ball.height)
    draw_cross(pen, color)
  }

  pen.restore()
}

fn draw_cross(pen: Pen, color: Str) {
  pen.begin_path()
  for lean in [-0.009, 0.009] {
    pen.move_to(-0.009, -lean)
    pen.line_to(0.009, lean)
  }

  brush.stroke(pen, 0.004, color)
}
