// Marbles on the Potter's Wheel. The rules are in rules/, the canvases are painted by picture/, the
// vars are in state/, and the markup is in views/.
import widgets/tooltips
import ./state/demo
import ./state/dialogs
import ./state/keys
import ./views/help_dialog { HelpDialog }
import ./views/leave_dialog { LeaveDialog }
import ./views/lesson_tabs { LessonTabs }
import ./views/look_back_dialog { LookBackDialog }
import ./views/plate_dialog { PlateDialog }
import ./views/switches { Switches }
import ./views/welcome { Welcome }
import ./views/workshop { Workshop }

view Page() {
  <div class="page dark" on.keydown={keys.press(event)}>
    <header id="top">
      <h1>"Marbles " <i>"on the"</i> " Potter’s Wheel"</h1>
      if not demo.is_on { <LessonTabs/> }
      <Switches/>
    </header>
    <main>
      if demo.is_on { <Welcome/> } else { <Workshop/> }
    </main>
    match dialogs.open {
      some(:plate(is_asked_for)) => <PlateDialog is_asked_for={is_asked_for}/>
      some(:help) => <HelpDialog/>
      some(:leave(chosen)) => <LeaveDialog chosen={chosen}/>
      some(:look_back(number)) => <LookBackDialog first={number}/>
      none => {}
    }
    <tooltips.Tooltips/>
  </div>
}
