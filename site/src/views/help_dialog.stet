// How to play, and why the marbles circle.
import widgets/dialog
import widgets/shortcuts
import ../state/dialogs
import ../state/keys

pub view HelpDialog() {
  <dialog.Dialog class="help" aria-label="How to play" on.close={dialogs.close()}>
    <h2 tabindex="-1" autofocus>"How to play"</h2>
    <ol>
      <li>"Kick the wheel up to speed. From then on it coasts, and slows."</li>
      <li>
        "Drag the ramp to place it. Drag its gold knob to aim, and further back for more speed."
      </li>
      <li>
        "Roll. A cup is filled by a marble that has made at least the loops that it asks for."
      </li>
    </ol>
    <h3>"Why they circle"</h3>
    <p>
      "A rolling marble keeps meeting clay that’s moving a different way, and friction keeps "
      "pushing it sideways. So it goes round twice for every seven turns of the wheel. Wet clay "
      "hasn’t the grip for that push, and the marble slips."
    </p>
    <h3>"Keys"</h3>
    <shortcuts.Sheet commands={keys.commands}/>
    <button class="primary" on.click={dialogs.close()}>"Back to the wheel"</button>
  </dialog.Dialog>
}
