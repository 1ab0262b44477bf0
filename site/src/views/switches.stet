// The small buttons at the end of the header.
import icons { Icon }
import ../state/dialogs
import ../state/game
import ../state/sound

pub view Switches() {
  <div class="switches">
    <SlowMotion/>
    <button
      class="icon ghost"
      aria-label="Mute"
      aria-pressed={sound.is_muted}
      data-tip="Mute"
      on.click={sound.toggle()}
    >
      if sound.is_muted { <Icon name={icons.volume_x}/> } else { <Icon name={icons.volume_2}/> }
    </button>
    <button
      class="icon ghost"
      aria-label="How to play"
      data-tip="How to play"
      on.click={dialogs.show(:help)}
    >
      <Icon name={icons.circle_question_mark}/>
    </button>
  </div>
}

pub view SlowMotion() {
  <button
    class="icon ghost"
    aria-label="Slow motion"
    aria-pressed={game.is_slow}
    data-tip="Slow motion"
    data-tip-keys="M"
    on.click={game.toggle_slow_motion()}
  >
    <Icon name={icons.snail}/>
  </button>
}
