// Paints both canvases in each frame.
import browser
import ../picture/ride
import ../picture/scene
import ../picture/slab { Slab }
import ../state/game

pub fn paint_forever() {
  room = document.element("canvas#room").get_context("2d") else return
  clay = document.element("canvas#clay").get_context("2d") else return
  size = if window.device_pixel_ratio > 1.0 { 1280 } else { 800 }
  var large = Slab(size), small = Slab(size / 2)
  loop {
    large.catch_up(game.round_number, game.round.marbles)
    small.catch_up(game.round_number, game.round.marbles)
    scene.draw(room, game.round, game.guide, large, game.sponge_aim)
    ride.draw(clay, game.round, small)
    _ = await Window.next_frame()
  }
}
