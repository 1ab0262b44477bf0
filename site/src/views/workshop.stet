// The screen that's played on.
import widgets/tabs
import ../state/game
import ../state/sponge
import ./captions { Captions }
import ./clay_view { ClayView }
import ./cup_settings { CupSettings }
import ./free_tools { FreeTools }
import ./lesson_card { LessonCard }
import ./pedals { Pedals }
import ./ramp_settings { RampSettings }
import ./sponge_settings { SpongeSettings }
import ./stage { Stage }

pub view Workshop() {
  // On a phone, the button that starts a round is further down the page than the wheel.
  task show_wheel {
    restart on game.round_number

    Window.scroll_into_view("top")
  }

  <tabs.Panel id="lessons" class="workshop">
    <div class="room">
      <Captions/>
      <div class="stage"><Stage/></div>
      <Pedals/>
    </div>
    <aside>
      <LessonCard/>
      if game.is_free_play { <FreeTools/> }
      if sponge.is_taken { <SpongeSettings/> }
      <RampSettings/>
      if game.is_free_play { <CupSettings/> }
      <ClayView/>
    </aside>
  </tabs.Panel>
}
