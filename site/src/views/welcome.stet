// The first screen, where marbles are already circling.
import ../rules/lessons { Lesson }
import ../state/game
import ../state/record
import ./clay_view { ClayView }
import ./stage { Stage }

pub view Welcome() {
  live next = record.next_lesson() else Lesson.first_circle

  <div class="workshop">
    <div class="room">
      <div class="stage"><Stage/></div>
    </div>
    <aside>
      <section>
        <h2>"It ought to fly straight off."</h2>
        <p>
          "But a marble that’s rolled onto a spinning wheel goes round in circles, and they widen as the wheel slows."
        </p>
        <p>"Kick the wheel, set the ramp, and learn to land them in the cups."</p>
        <button class="primary" autofocus on.click={game.start(@next)}>
          if @next == :first_circle { "Take the wheel" } else { "Carry on: {@next.title}" }
        </button>
        <button on.click={game.start(:free_play)}>"Free play"</button>
      </section>
      <ClayView/>
    </aside>
  </div>
}
