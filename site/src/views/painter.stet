// Paints both canvases in each frame, from one sheet of tracks.
import browser
import ../picture/brush { Pen }
import ../picture/ride
import ../picture/scene
import ../picture/slab { Slab }
import ../state/game

fn pen_of(canvas: HTMLCanvasElement?) -> Pen? { (try canvas).get_context("2d") }

pub fn paint_forever() {
  room = pen_of(document.element("canvas#room")) else return
  clay = pen_of(document.element("canvas#clay")) else return
  var face = Slab()
  loop {
    face.catch_up(game.round_number, game.round.marbles)
    scene.draw(room, game.round, game.guide, face)
    ride.draw(clay, game.round, face)
    _ = await Window.next_frame()
  }
}
