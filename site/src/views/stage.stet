// The canvas that shows the room.
import browser
import ../picture/scene
import ../picture/slab { Slab }
import ../state/game

fn paint(canvas: HTMLCanvasElement) {
  pen = canvas.get_context("2d") else return
  face = Slab()
  loop {
    scene.draw(pen, game.round, game.ramp, face)
    _ = await Window.next_frame()
  }
}

pub view Stage() {
  <canvas
    id="room"
    role="img"
    aria-label="The wheel, seen from the room"
    on.mount={await paint(element)}
  ></canvas>
}
