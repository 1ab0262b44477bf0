// What can be done to the wheel in free play.
import icons { Icon }
import ../picture/level
import ../rules/ball { Tilt }
import ../state/game
import ../state/sponge
import ./slider { Slider }

pub view FreeTools() {
  live tilt = game.round.studio.tilt

  <fieldset id="wheel" class="sliders">
    <legend>"Wheel"</legend>
    <button
      class="small"
      aria-pressed={sponge.is_taken}
      on.click={if sponge.is_taken { sponge.put_away() } else { sponge.take_up() }}
    >
      <Icon name={icons.droplets}/>"Wet sponge"
    </button>
    <button class="small" on.click={game.reverse()}><Icon name={icons.repeat}/>"Reverse"</button>
    <Slider
      label="Tilt"
      amount={@tilt.tenths}
      shown={level.label(@tilt)}
      high={5}
      on.slide={game.set_tilt(Tilt { ..@tilt, tenths: value })}
    />
    <Slider
      label="Downhill"
      amount={@tilt.downhill}
      shown="{@tilt.downhill}°"
      high={359}
      on.slide={game.set_tilt(Tilt { ..@tilt, downhill: value })}
    />
  </fieldset>
}
