// Paths through the room, which stay where they are while the clay turns beneath them.
import browser
import ../rules/marble { Marble }
import ../rules/mark { Mark }
import ../rules/plane { origin }
import ../rules/wheel { ticks_a_second }
import ./brush { Pen }
import ./camera { Camera }
import ./colors { glass_of }

// The latest marble's whole path stays, to learn from. The others just have tails as they roll.
pub fn draw_paths(pen: Pen, lens: Camera, marbles: [Marble]) {
  lens.lay_flat(pen, origin)
  for i, rolled in marbles {
    is_latest = i == marbles.size - 1
    if rolled.stage.is_end() and not is_latest { continue }

    start = if is_latest { 0 } else { max(0, rolled.track.size - 2 * ticks_a_second) }
    trace_path(pen, rolled.track[start..])
    brush.stroke(pen, 0.0085, "rgb(35 14 6 / 0.6)")
    brush.stroke(pen, 0.0045, glass_of(i).light)
  }
}

fn trace_path(pen: Pen, marks: [Mark]) {
  pen.begin_path()
  for mark in marks { pen.line_to(mark.in_room.x, mark.in_room.y) }
}
