// Controls that do what pressing the sponge on the canvas does, for someone without a pointer.
import ../rules/plane { Bearing, Vec, toward }
import ../state/game
import ./slider { Slider }

// In millimeters from the axis. From here the sponge wets the very edge of the wheel.
const longest_reach = 280

pub view SpongeSettings() {
  var around: Bearing = 270
  var reach = 150
  live spot: Vec = toward(@around) * (F64(@reach) / 1000.0)
  live is_pressed = game.sponge_at is not none

  fn move() {
    game.aim_sponge(@spot)
    if @is_pressed { game.press_sponge(@spot) }
  }

  <fieldset class="sliders" on.focusin={game.aim_sponge(@spot)} on.focusout={game.aim_sponge(none)}>
    <legend>"Sponge"</legend>
    <Slider
      label="Sponge around"
      amount={@around}
      shown="{@around}°"
      high={359}
      on.slide={
        @around = value
        move()
      }
    />
    <Slider
      label="Sponge reach"
      amount={@reach}
      shown="{@reach} mm"
      high={longest_reach}
      on.slide={
        @reach = value
        move()
      }
    />
    <button
      class="small"
      aria-pressed={@is_pressed}
      on.click={game.press_sponge(if @is_pressed { none } else { @spot })}
    >
      "Hold it on the clay"
    </button>
  </fieldset>
}
