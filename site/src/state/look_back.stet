// The roll that's being looked back at. This only reads the round, which waits meanwhile.
import ../rules/replay { Replay }
import ../rules/what_if { WhatIf }
import ./dialogs
import ./game
import ./score

// This is none unless Look back is open.
pub var replay: Replay? = none
pub var is_playing = false

// This changes whenever the replay jumps, since its tracks then have to be painted afresh.
pub var jumps = 0

// These are none until What if is pressed.
pub var trial: WhatIf? = none
pub live line = @trial.map(it => it.line())

pub live can_open = game.played.last_ended is not none

pub fn open() {
  choose(game.played.last_ended else return)
  dialogs.show(:look_back)
}

pub fn close() {
  @replay = none
  @trial = none
  @is_playing = false
  dialogs.close()
}

pub fn choose(number: Size) {
  @replay = Replay(game.played.recordings[number], number)
  if @trial is not none { @trial = as_rolled(number) }
  @is_playing = false
  @jumps += 1
}

pub fn jump_to(moment: Size) {
  if edit @replay is some(watched) { watched.wind_to(moment) }
  @is_playing = false
  @jumps += 1
}

pub fn toggle_play() {
  if @replay is some(watched) and watched.is_at_end() { jump_to(0) }
  @is_playing = not @is_playing
}

task keep_playing {
  run while @is_playing

  await game.tick_forever(() => play_a_tick())
}

fn play_a_tick() {
  if @is_playing and edit @replay is some(watched) {
    watched.wind_to(watched.moment + 1)
    @is_playing = not watched.is_at_end()
  }
}

fn as_rolled(number: Size) -> WhatIf {
  WhatIf.as_rolled(game.played.recordings[number].start, number, game.round.studio.cups)
}

pub fn toggle_what_if() {
  number = @replay?.number else return
  @trial = if @trial is none { as_rolled(number) } else { none }
  score.count_hint(game.lesson)
}

pub fn try_out(changed: WhatIf) { @trial = changed }

pub fn use_shot() {
  if @trial is some(tried) { game.set_up(tried.shot()) }
  close()
}
