// The two lines over the room: what the next marble would do, and what the last one did.
import ../rules/goal
import ../state/game
import ../words

live coaching = if game.has_sponge {
  "Hold the sponge on the clay to wet it."
} else if game.tally.in_hand == 0 {
  "That was the last marble."
} else if not game.can_roll {
  ""
} else if game.rpm == 0 {
  "Kick the wheel to set it spinning."
} else {
  words.prediction(game.guide, game.round)
}

pub view Captions() {
  <div class="captions">
    <p
      id="coach"
      class.is-good={
        game.can_roll and not game.has_sponge and goal.would_fill(game.round, game.guide)
      }
    >
      {@coaching}
    </p>
    <p id="news" role="status">{game.news}</p>
  </div>
}
