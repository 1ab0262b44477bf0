// Paints both canvases in each frame, or Look back's two while that covers them.
import browser
import ../picture/brush { Pen }
import ../picture/flipbook { Flipbook }
import ../picture/ride
import ../picture/scene
import ../picture/slab { Slab }
import ../rules/marble { Marble }
import ../rules/playback { Playback }
import ../state/dialogs
import ../state/game
import ../state/sponge

pub fn paint_forever() {
  room = document.element("canvas#room").get_context("2d") else return
  clay = document.element("canvas#clay").get_context("2d") else return
  var large = Slab(slab_size()), small = Slab(slab_size() / 2)
  loop {
    await until not dialogs.is_looking_back
    large.catch_up(game.round_number, game.round.marbles)
    small.catch_up(game.round_number, game.round.marbles)
    scene.draw(room, game.round, game.guide, large, sponge.aimed_at)
    ride.draw(clay, game.round, small)
    _ = await Window.next_frame()
  }
}

// Look back's canvases, each with its own clay.
pub type ReplayPainter { room: Pen, clay: Pen, large: Flipbook, small: Flipbook }

pub fn ReplayPainter.find() -> ReplayPainter? {
  ReplayPainter {
    room: try document.element("canvas#past-room").get_context("2d"),
    clay: try document.element("canvas#past-clay").get_context("2d"),
    large: Flipbook(slab_size()),
    small: Flipbook(slab_size() / 2),
  }
}

// `what_if` is the marble whose line is drawn over the replay.
pub fn ReplayPainter.paint(edit self, watched: Playback, what_if: read Marble?) {
  replay = watched.replay
  @large.catch_up(replay, watched.jumps)
  @small.catch_up(replay, watched.jumps)
  scene.draw_replay(@room, replay, @large.face, what_if, game.round)
  ride.draw(@clay, replay.shown, @small.face)
}

fn slab_size() -> Int {
  if window.device_pixel_ratio > 1.0 { 1280 } else { 800 }
}
