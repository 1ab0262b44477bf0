// A replay of one marble's roll, which fills the screen.
import browser
import icons { Icon }
import widgets/dialog
import ../picture/colors { glass_of }
import ../rules/replay { Replay }
import ../state/game
import ../state/keys
import ../state/look_back
import ../words
import ./clay_view { ClayView }
import ./painter
import ./switches { SlowMotion }
import ./what_if_panel { WhatIfPanel }

pub view LookBackDialog(replay: Replay) {
  <dialog.Dialog
    class="look-back"
    aria-label="Look back"
    on.close={look_back.close()}
    on.keydown={keys.press_in_replay(event)}
  >
    <header>
      <h2>"Look back"</h2>
      <SlowMotion/>
      <button class="small" on.click={look_back.close()}><Icon name={icons.x}/>"Close"</button>
    </header>
    <div class="room">
      <canvas
        id="past-room"
        role="img"
        aria-label="The replay, seen from the room"
        on.mount={await painter.paint_replay_forever()}
      ></canvas>
    </div>
    <Timeline replay={replay}/>
    <div class="study">
      <Choices chosen={replay.number}/>
      <p id="review" role="status">{words.review(replay.at_end, replay.number)}</p>
      <WhatIfPanel/>
      <ClayView id="past-clay"/>
    </div>
  </dialog.Dialog>
}

view Timeline(replay: Replay) {
  live readout = words.readout(replay.shown, replay.number)

  <div class="timeline">
    <p id="readout">{@readout}</p>
    <button class="small" on.click={look_back.toggle_play()}>
      if look_back.is_playing {
        <Icon name={icons.pause}/>"Pause"
      } else {
        <Icon name={icons.play}/>"Play"
      }
    </button>
    <input
      type="range"
      aria-label="Moment"
      aria-valuetext={@readout}
      autofocus
      min={0}
      max={replay.length()}
      value={replay.moment}
      on.input={look_back.jump_to(value)}
    />
  </div>
}

view Choices(chosen: Size) {
  <div class="choices" role="group" aria-label="Marbles that have ended">
    for number, rolled in game.round.marbles key number {
      if rolled.stage.is_end() {
        <button
          class="plain"
          style.border-color={glass_of(number).light}
          aria-label="Marble {number + 1}"
          aria-pressed={number == chosen}
          on.click={if number != chosen { look_back.choose(number) }}
        >
          "{number + 1}"
        </button>
      }
    }
  </div>
}
