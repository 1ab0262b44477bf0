// What the lesson asks for, and how it's going.
import icons { Icon }
import ../picture/colors { glass_of, glaze_of }
import ../rules/goal
import ../rules/lessons
import ../state/dialogs
import ../state/game
import ../state/score
import ../words

pub view LessonCard() {
  <section class="lesson">
    <h2>{game.lesson.title}</h2>
    <p class="advice">{lessons.advice(game.lesson)}</p>
    if not game.is_free_play { <CupList/> }
    <Tray/>
    <div class="row">
      <button class="small" on.click={game.start(game.lesson)}>
        <Icon name={icons.rotate_ccw}/>"Start over"
      </button>
      if score.outcome == :open and not game.is_free_play {
        <button class="small" on.click={game.give_hint()}>
          <Icon name={icons.lightbulb}/>"Hint"
        </button>
      }
      <button class="small" disabled={not game.can_look_back} on.click={game.look_back()}>
        <Icon name={icons.rewind}/>"Look back"
      </button>
      <button
        class="small"
        disabled={game.round.marbles.is_empty()}
        on.click={dialogs.show(:plate(is_asked_for: true))}
      >
        <Icon name={icons.flame}/>"Fire a plate"
      </button>
    </div>
  </section>
}

view CupList() {
  <ul id="cups" aria-label="Cups">
    for i, cup in game.round.studio.cups.all key i {
      is_filled = goal.filler(game.round, i) is not none
      <li class.is-filled={is_filled}>
        <span class="cup" style.background-color={glaze_of(i).light}></span>
        "{glaze_of(i).label}: "
        if is_filled { "filled" } else { {words.loops(cup.loops)} }
      </li>
    }
  </ul>
}

// Every marble of the round. One that has been rolled sets its shot up again when it's pressed.
view Tray() {
  <div>
    <div class="tray">
      for number in 0..game.round.supply {
        if game.round.marbles.get(number) is some(rolled) {
          <button
            class="plain spent"
            style.border-color={glass_of(number).light}
            aria-label="Set up marble {number + 1} again"
            data-tip="{words.report(rolled, game.round.studio.cups)} Press to set it up again."
            on.click={game.set_up(rolled.shot)}
          >
            "{number + 1}"
          </button>
        } else {
          <span class="marble" style.background-color={glass_of(number).light}></span>
        }
      }
    </div>
    <p id="tally">{words.tally(game.tally)}</p>
  </div>
}
