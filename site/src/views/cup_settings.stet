// Controls that do what dragging a cup does, for someone without a pointer.
import ../picture/colors { Glaze, glaze_of }
import ../rules/plane { Bearing }
import ../state/game
import ./slider { Slider }

pub view CupSettings() {
  var is_by_pointer = false
  live standing = game.round.studio.cups
  live place = @standing.all[game.chosen_cup].bearing

  // An arrow key asks for a degree at a time, which alone would never get a cup past its neighbor.
  fn slide(wanted: Bearing) {
    step = wanted - @place
    is_arrow = step.abs() == 1 and not @is_by_pointer
    cup = game.chosen_cup
    game.move_cup(cup, if is_arrow { @standing.next_place(cup, step) } else { wanted })
  }

  <fieldset
    id="cup"
    class="sliders"
    aria-label="Cups"
    on.pointerdown={@is_by_pointer = true}
    on.keydown={@is_by_pointer = false}
  >
    <label class="choice">
      <span>"Cup"</span>
      <select
        aria-label="Cup"
        value={glaze_of(game.chosen_cup)}
        on.change={game.choose_cup(Int(value))}
      >
        for glaze in Glaze.all {
          <option value={glaze.name}>{glaze.label}</option>
        }
      </select>
    </label>
    <Slider label="Place" amount={@place} shown="{@place}°" high={359} on.slide={slide(value)}/>
  </fieldset>
}
