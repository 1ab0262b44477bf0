// A replay as it's watched, which is paused or playing.
import ./replay { Replay }

pub type Playback {
  pub readonly replay: Replay,
  pub readonly is_playing: Bool = false,

  // This changes whenever the replay jumps, since its tracks then have to be painted afresh.
  pub readonly jumps: Int = 0,
}

pub fn Playback.new(take replay: Replay) -> Playback { Playback { replay } }

pub fn Playback.switch_to(edit self, take replay: Replay) {
  self = Playback { replay, jumps: @jumps + 1 }
}

pub fn Playback.jump_to(edit self, moment: Size) {
  @replay.wind_to(moment)
  @is_playing = false
  @jumps += 1
}

// At the end, Play starts again from the release.
pub fn Playback.toggle_play(edit self) {
  if @replay.is_at_end() { @jump_to(0) }
  @is_playing = not @is_playing
}

// A frame may have more ticks to come once the replay has reached its end.
pub fn Playback.advance(edit self) {
  if not @is_playing { return }
  @replay.wind_to(@replay.moment + 1)
  @is_playing = not @replay.is_at_end()
}
