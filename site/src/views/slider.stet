// A slider for a whole number, with its name and its value above it.
import ../state/dialogs

// The browser goes on with a drag behind a dialog, and after it. The rest of that drag is ignored.
type Drag = lifted | held | interrupted

pub view Slider(label: Str, amount: Int, shown: Str, high: Int, low: Int = 0, on.slide: Int) {
  var drag = Drag.lifted
  var is_by_key = false

  task interrupt_drag {
    restart on dialogs.open

    if @drag == :held { @drag = :interrupted }
    @is_by_key = false
  }

  // If the input heard moves as well as presses, it would take the pointer from its own thumb. A
  // finger that scrolls the page sends no pointerup.
  <label on.pointermove={@is_by_key = false}>
    <span>{label}</span>
    <span class="amount">{shown}</span>
    <input
      type="range"
      aria-label={label}
      aria-valuetext={shown}
      min={low}
      max={high}
      value={amount}
      on.pointerdown={@drag = :held}
      on.pointerup={@drag = :lifted}
      on.touchend={@drag = :lifted}
      on.touchcancel={@drag = :lifted}
      on.keydown={@is_by_key = true}
      on.input={if @drag != :interrupted or @is_by_key { on.slide(value.clamp(low, high)) }}
    />
  </label>
}
