// The clay for a replay. Painting every track afresh can't keep up with a dragged slider, so this
// saves the tracks as they were every few seconds, and paints on from the nearest of those.
import ../rules/replay { Replay }
import ../rules/wheel { ticks_a_second }
import ./slab { SavedTracks, Slab }

// The longest roll then needs eight sheets.
const ticks_apart = 4 * ticks_a_second

pub type Flipbook {
  pub readonly face: Slab,
  number: Size? = none,
  jumps: Int? = none,
  pages: List<SavedTracks> = [],
}

pub fn Flipbook.new(size: Int) -> Flipbook { Flipbook { face: Slab(size) } }

// `jumps` has to change whenever the replay does anything but play on.
pub fn Flipbook.catch_up(edit self, replay: Replay, jumps: Int) {
  if @face.is_lost() or @pages.any(page => page.is_lost()) { self = Flipbook(@face.size()) }
  if @number != replay.number {
    @number = replay.number
    @pages.clear()
    for moment in 0..=replay.length() by ticks_apart {
      @face.catch_up(replay.number, replay.kept_before(moment).marbles)
      @pages.push(@face.save_tracks())
    }
  }

  if @jumps != jumps {
    @jumps = jumps
    @face.restore_tracks(@pages[replay.moment / ticks_apart])
  }

  @face.catch_up(replay.number, replay.shown.marbles)
}
