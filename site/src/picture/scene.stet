// The whole room, painted from the floor upward.
import browser
import ../rules/round { Round }
import ./brush { Pen }
import ./camera { Camera }
import ./slab { Slab }
import ./turntable

pub fn draw(pen: Pen, playing: Round, face: Slab) {
  (width, height) = brush.wipe(pen)
  lens = Camera.fitting(width, height)
  turntable.draw_base(pen, lens)
  turntable.draw_head(pen, lens, playing.studio.wheel, playing.studio.clay, face)
}
