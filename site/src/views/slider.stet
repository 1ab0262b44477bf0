// A slider for a whole number, with its name and its value above it.
import ../state/dialogs

// The browser goes on with a drag behind a dialog, and after it, so the inputs of an `interrupted`
// one are ignored. A key has to work even then, but its input looks just like the drag's. So a
// keydown makes the drag `overruled`, which lets inputs through until the pointer next moves.
type Drag = lifted | held | interrupted | overruled

pub view Slider(label: Str, amount: Int, shown: Str, high: Int, low: Int = 0, on.slide: Int) {
  var drag = Drag.lifted

  task interrupt_drag {
    restart on dialogs.open

    if @drag != :lifted { @drag = :interrupted }
  }

  // The label hears the moves. If the input heard them as well as presses, it would take the
  // pointer from its own thumb.
  <label on.pointermove={if @drag == :overruled { @drag = :interrupted }}>
    <span>{label}</span>
    <span class="amount">{shown}</span>
    <input
      type="range"
      aria-label={label}
      aria-valuetext={shown}
      min={low}
      max={high}
      value={amount}
      on.pointerdown={@drag = :held}
      on.pointerup={@drag = :lifted}
      // A finger that scrolls the page sends no pointerup.
      on.touchend={@drag = :lifted}
      on.touchcancel={@drag = :lifted}
      on.keydown={if @drag == :interrupted { @drag = :overruled }}
      on.input={if @drag != :interrupted { on.slide(value.clamp(low, high)) }}
    />
  </label>
}
