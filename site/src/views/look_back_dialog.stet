// A replay of one marble's roll, which fills the screen. It only reads the round, which waits
// meanwhile, and its own vars last just as long as it's open.
import browser
import icons { Icon }
import widgets/dialog
import ../picture/colors { glass_of }
import ../rules/playback { Playback }
import ../rules/replay { Replay }
import ../rules/what_if { WhatIf }
import ../state/dialogs
import ../state/game
import ../state/keys
import ../state/score
import ../words
import ./clay_view { ClayView }
import ./painter { ReplayPainter }
import ./switches { SlowMotion }
import ./what_if_panel { WhatIfPanel }

fn replay_of(number: Size) -> Replay { Replay(game.played.recordings[number], number) }

fn as_rolled(number: Size) -> WhatIf {
  WhatIf.as_rolled(game.played.recordings[number].start, number, game.round.studio.cups)
}

// `first` is the number of the marble that it opens on.
pub view LookBackDialog(first: Size) {
  var watched = Playback(replay_of(first))

  // These are none until What if is pressed.
  var trial: WhatIf? = none
  live line = @trial.map(it => it.line())

  fn choose(number: Size) {
    @watched.switch_to(replay_of(number))
    if @trial is not none { @trial = as_rolled(number) }
  }

  fn toggle_what_if() {
    @trial = if @trial is none { as_rolled(@watched.replay.number) } else { none }
    score.count_hint(game.lesson)
  }

  fn paint_forever() {
    var canvases = ReplayPainter.find() else return
    loop {
      canvases.paint(@watched, @line)
      _ = await Window.next_frame()
    }
  }

  task keep_playing {
    run while @watched.is_playing

    await game.tick_forever(() => @watched.advance())
  }

  <dialog.Dialog
    class="look-back"
    aria-label="Look back"
    on.close={dialogs.close()}
    on.keydown={keys.press_in_replay(event)}
  >
    <header>
      <h2>"Look back"</h2>
      <SlowMotion/>
      <button class="small" on.click={dialogs.close()}><Icon name={icons.x}/>"Close"</button>
    </header>
    <div class="room">
      <canvas
        id="past-room"
        role="img"
        aria-label="The replay, seen from the room"
        on.mount={await paint_forever()}
      ></canvas>
    </div>
    <Timeline watched={edit @watched}/>
    <div class="study">
      <Choices chosen={@watched.replay.number} on.choose={choose(value)}/>
      <p id="review" role="status">
        {words.review(@watched.replay.at_end, @watched.replay.number)}
      </p>
      <WhatIfPanel
        trial={edit @trial}
        line={@line}
        cups_then={@watched.replay.shown.studio.cups}
        on.toggle={toggle_what_if()}
      />
      <ClayView id="past-clay"/>
    </div>
  </dialog.Dialog>
}

view Timeline(edit watched: Playback) {
  live readout = words.readout(@watched.replay.shown, @watched.replay.number)

  <div class="timeline">
    <p id="readout">{@readout}</p>
    <button class="small" on.click={@watched.toggle_play()}>
      if @watched.is_playing {
        <Icon name={icons.pause}/>"Pause"
      } else {
        <Icon name={icons.play}/>"Play"
      }
    </button>
    <input
      type="range"
      aria-label="Moment"
      aria-valuetext={@readout}
      autofocus
      min={0}
      max={@watched.replay.length()}
      value={@watched.replay.moment}
      on.input={@watched.jump_to(value)}
    />
  </div>
}

view Choices(chosen: Size, on.choose: Size) {
  <div class="choices" role="group" aria-label="Marbles that have ended">
    for number, rolled in game.round.marbles key number {
      if rolled.stage.is_end() {
        <button
          class="plain"
          style.border-color={glass_of(number).light}
          aria-label="Marble {number + 1}"
          aria-pressed={number == chosen}
          on.click={if number != chosen { on.choose(number) }}
        >
          "{number + 1}"
        </button>
      }
    }
  </div>
}
