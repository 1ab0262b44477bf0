// Controls that do what dragging a cup does, for someone without a pointer.
import ../picture/colors { Glaze, glaze_of }
import ../rules/plane { Bearing }
import ../state/chosen_cup
import ../state/game
import ./slider { Slider }

pub view CupSettings() {
  // An input doesn't say what caused it, so this notes whether a press or a key came last.
  var is_by_pointer = false
  live standing = game.round.studio.cups
  live place = @standing.all[chosen_cup.number].bearing

  // An arrow key asks for a degree at a time, which alone would never get a cup past its neighbor.
  // A slow drag does too, but mustn't hop, since its next step would bring the cup back.
  fn slide(wanted: Bearing) {
    step = wanted - @place
    is_arrow = step.abs() == 1 and not @is_by_pointer
    cup = chosen_cup.number
    game.move_cup(cup, if is_arrow { @standing.next_place(cup, step) } else { wanted })
  }

  <fieldset
    id="cup"
    class="sliders"
    aria-label="Cups"
    on.pointerdown={@is_by_pointer = true}
    on.keydown={@is_by_pointer = false}
  >
    <label class="choice">
      <span>"Cup"</span>
      <select
        aria-label="Cup"
        value={glaze_of(chosen_cup.number)}
        on.change={chosen_cup.choose(Int(value))}
      >
        for glaze in Glaze.all {
          <option value={glaze.name}>{glaze.label}</option>
        }
      </select>
    </label>
    <Slider label="Place" amount={@place} shown="{@place}°" high={359} on.slide={slide(value)}/>
  </fieldset>
}
