// The roll that's being looked back at. This only reads the round, which waits meanwhile.
import ../rules/replay { Replay }
import ./game

// This is none unless Look back is open.
pub var replay: Replay? = none

// This changes whenever the replay jumps, since its tracks then have to be painted afresh.
pub var jumps = 0

pub live can_open = game.played.last_ended is not none

pub fn open() {
  choose(game.played.last_ended else return)
  game.show(:look_back)
}

pub fn close() {
  @replay = none
  game.close_dialog()
}

pub fn choose(number: Size) {
  @replay = Replay(game.played.recordings[number], number)
  @jumps += 1
}

pub fn jump_to(moment: Size) {
  if edit @replay is some(watched) { watched.wind_to(moment) }
  @jumps += 1
}
