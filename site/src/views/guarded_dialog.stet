// A dialog that may open by itself, under a press that was meant for something else.
import browser
import widgets/dialog

// In milliseconds.
const time_to_notice = 1000.0

// If `is_guarded`, it ignores any tap or click that begins before there's been time to notice it.
// That includes one outside it, which the browser gives to the dialog too. Keys work at once.
pub view GuardedDialog(is_guarded: Bool, on.close, children: view(), ...dialog) {
  var guard_ends = window.performance.now() + time_to_notice

  // This starts out true for a press that was already under way.
  var is_press_early = true

  // These listen as an event comes down, and so before any button hears it.
  fn ignore_early_presses(frame: HTMLElement) {
    // The mousedown is what would move the focus.
    frame.on_mousedown(event => if @is_press_early { event.prevent_default() }, capture: true)

    // A click that a key makes has a `detail` of 0.
    frame.on_click(
      event => if @is_press_early and event.detail > 0 { event.stop_immediate_propagation() },
      capture: true,
    )
  }

  <dialog.Dialog
    on.close={on.close()}
    on.pointerdown={@is_press_early = event.time_stamp < @guard_ends}
    on.mount={if is_guarded { ignore_early_presses(element) }}
    ...
  >
    children()
  </dialog.Dialog>
}
