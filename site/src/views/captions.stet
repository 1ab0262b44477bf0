// The two lines over the room: what the next marble would do, and what the last one did.
import ../rules/goal
import ../state/game
import ../words

live coaching = if not game.can_roll {
  ""
} else if game.rpm == 0 {
  "Kick the wheel to set it spinning."
} else {
  words.prediction(game.guide, game.round)
}

pub view Captions() {
  <div class="captions">
    <p id="coach" class.is-good={goal.would_fill(game.round, game.guide)}>{@coaching}</p>
    <p id="news" role="status">{game.news}</p>
  </div>
}
