// Paints both canvases in each frame, or Look back's two while that covers them.
import browser
import ../picture/flipbook { Flipbook }
import ../picture/ride
import ../picture/scene
import ../picture/slab { Slab }
import ../state/dialogs
import ../state/game
import ../state/look_back
import ../state/sponge

pub fn paint_forever() {
  room = document.element("canvas#room").get_context("2d") else return
  clay = document.element("canvas#clay").get_context("2d") else return
  var large = Slab(slab_size()), small = Slab(slab_size() / 2)
  loop {
    await until dialogs.open != :look_back
    large.catch_up(game.round_number, game.round.marbles)
    small.catch_up(game.round_number, game.round.marbles)
    scene.draw(room, game.round, game.guide, large, sponge.aimed_at)
    ride.draw(clay, game.round, small)
    _ = await Window.next_frame()
  }
}

pub fn paint_replay_forever() {
  room = document.element("canvas#past-room").get_context("2d") else return
  clay = document.element("canvas#past-clay").get_context("2d") else return
  var large = Flipbook(slab_size()), small = Flipbook(slab_size() / 2)
  loop {
    replay = look_back.replay else return
    large.catch_up(replay, look_back.jumps)
    small.catch_up(replay, look_back.jumps)
    scene.draw_replay(room, replay, large.face, look_back.line, game.round)
    ride.draw(clay, replay.shown, small.face)
    _ = await Window.next_frame()
  }
}

fn slab_size() -> Int {
  if window.device_pixel_ratio > 1.0 { 1280 } else { 800 }
}
