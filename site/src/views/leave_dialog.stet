// The question that's asked before another lesson's tab wipes an unfinished round.
import widgets/dialog
import ../rules/lessons { Lesson }
import ../state/dialogs
import ../state/game

pub view LeaveDialog(chosen: Lesson) {
  fn answer(is_leaving: Bool) {
    if is_leaving { game.start(chosen) } else { dialogs.close() }

    // The focus would otherwise go back to a tab that may not be the selected one.
    Window.focus_match("[role=tab][aria-selected=true]", 0)
  }

  <dialog.AlertDialog aria-label="Leave this round?" on.close={answer(false)}>
    <h2>"Leave this round?"</h2>
    <p>"Its tracks will be wiped from the clay."</p>
    <div class="choices">
      <button class="primary" autofocus on.click={answer(false)}>"Stay"</button>
      <button on.click={answer(true)}>"Leave"</button>
    </div>
  </dialog.AlertDialog>
}
