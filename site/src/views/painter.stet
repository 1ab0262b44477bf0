// Paints both canvases in each frame, from one sheet of tracks.
import browser
import ../picture/ride
import ../picture/scene
import ../picture/slab { Slab }
import ../state/game

pub fn paint_forever() {
  room = document.element("canvas#room").get_context("2d") else return
  clay = document.element("canvas#clay").get_context("2d") else return
  var face = Slab()
  loop {
    face.catch_up(game.round_number, game.round.marbles)
    scene.draw(room, game.round, game.guide, face)
    ride.draw(clay, game.round, face)
    _ = await Window.next_frame()
  }
}
