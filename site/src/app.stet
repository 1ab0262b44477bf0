// Marbles on the Potter's Wheel. The rules are in rules/, the canvas is painted by picture/, the
// vars are in state/, and the markup is in views/.
import widgets/tabs
import widgets/tooltips
import ./state/game
import ./state/keys
import ./views/captions { Captions }
import ./views/clay_view { ClayView }
import ./views/free_tools { FreeTools }
import ./views/help_dialog { HelpDialog }
import ./views/lesson_card { LessonCard }
import ./views/lesson_tabs { LessonTabs }
import ./views/pedals { Pedals }
import ./views/plate_dialog { PlateDialog }
import ./views/ramp_settings { RampSettings }
import ./views/stage { Stage }
import ./views/switches { Switches }

view Page() {
  <div class="page dark" on.keydown={keys.press(event)}>
    <header>
      <h1>"Marbles " <i>"on the"</i> " Potter’s Wheel"</h1>
      <LessonTabs/>
      <Switches/>
    </header>
    <main>
      <tabs.Panel id="lessons">
        <div class="room">
          <Captions/>
          <div class="stage"><Stage/></div>
          <Pedals/>
        </div>
        <aside>
          <LessonCard/>
          if game.is_free_play { <FreeTools/> }
          <RampSettings/>
          <ClayView/>
        </aside>
      </tabs.Panel>
    </main>
    if game.dialog == :plate { <PlateDialog/> }
    if game.dialog == :help { <HelpDialog/> }
    <tooltips.Tooltips/>
  </div>
}
