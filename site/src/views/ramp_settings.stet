// Sliders that do what dragging the ramp does, a step at a time.
import ../rules/ramp { Ramp }
import ../state/game
import ./slider { Slider }

pub view RampSettings() {
  live now = game.ramp

  <fieldset id="ramp" class="sliders">
    <legend>"Ramp"</legend>
    <Slider
      label="Aim"
      amount={@now.aim}
      shown="{@now.aim}°"
      high={359}
      on.slide={game.set_ramp(Ramp { ..@now, aim: value })}
    />
    <Slider
      label="Speed"
      amount={@now.speed}
      shown="{@now.speed} cm/s"
      low={ramp.lowest_speed}
      high={ramp.highest_speed}
      on.slide={game.set_ramp(Ramp { ..@now, speed: value })}
    />
    <Slider
      label="Around"
      amount={@now.around}
      shown="{@now.around}°"
      high={359}
      on.slide={game.set_ramp(Ramp { ..@now, around: value })}
    />
    <Slider
      label="Reach"
      amount={@now.reach}
      shown="{@now.reach} mm"
      high={ramp.longest_reach}
      on.slide={game.set_ramp(Ramp { ..@now, reach: value })}
    />
  </fieldset>
}
