// A slider for a whole number, with its name and its value above it.

pub view Slider(label: Str, amount: Int, shown: Str, high: Int, low: Int = 0, on.slide: Int) {
  <label>
    <span>{label}</span>
    <span class="amount">{shown}</span>
    <input
      type="range"
      aria-label={label}
      aria-valuetext={shown}
      min={low}
      max={high}
      value={amount}
      on.input={on.slide(value.clamp(low, high))}
    />
  </label>
}
