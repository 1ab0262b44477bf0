// Controls that do what pressing the sponge on the canvas does, for someone without a pointer.
import ../rules/plane { Bearing, Vec, toward }
import ../state/game
import ../state/sponge
import ./slider { Slider }

// In millimeters from the axis. From here the sponge wets the very edge of the wheel.
const longest_reach = 280

pub view SpongeSettings() {
  var around: Bearing = 270
  var reach = 150
  live spot: Vec = toward(@around) * (F64(@reach) / 1000.0)
  live is_pressed = sponge.held_at is not none

  fn move() {
    sponge.aim(@spot)
    if @is_pressed { game.press_sponge(@spot) }
  }

  <fieldset class="sliders" on.focusin={sponge.aim(@spot)} on.focusout={sponge.aim(none)}>
    <legend>"Sponge"</legend>
    <Slider
      label="Sponge around"
      amount={@around}
      shown="{@around}°"
      high={359}
      on.slide={
        @around = value
        move()
      }
    />
    <Slider
      label="Sponge reach"
      amount={@reach}
      shown="{@reach} mm"
      high={longest_reach}
      on.slide={
        @reach = value
        move()
      }
    />
    <button
      class="small"
      aria-pressed={@is_pressed}
      on.click={if @is_pressed { sponge.lift() } else { game.press_sponge(@spot) }}
    >
      "Hold it on the clay"
    </button>
  </fieldset>
}
