// The two lines over the room: what the next marble would do, and what the last one did.
import ../rules/goal
import ../state/game
import ../state/sponge
import ../words

// Below this, a marble seldom makes a whole loop.
const looping_rpm = 40

live is_good_moment =
  game.can_roll and not sponge.is_taken and goal.would_fill(game.round, game.guide)

fn coaching() -> Text {
  if game.is_marble_waiting { return "Waiting for a clear spot." }
  if sponge.is_taken and game.round.studio.clay.is_sponge_dry() {
    return "The sponge is dry. Start over for fresh clay."
  }

  if sponge.is_taken { return "Hold the sponge on the clay to wet it." }
  if game.tally.in_hand == 0 { return "That was the last marble." }
  if not game.can_roll { return "" }
  if not @is_good_moment {
    if game.rpm == 0 { return "Kick the wheel to set it spinning." }
    if game.rpm < looping_rpm and game.tally.rolling == 0 {
      return "Kick again. A faster wheel makes tighter loops."
    }
  }

  words.prediction(game.guide, game.round)
}

pub view Captions() {
  <div class="captions">
    <p id="coach" class.is-good={@is_good_moment}>{coaching()}</p>
    <p id="news" role="status">{game.news}</p>
  </div>
}
