// What the coach says of a shot that hasn't been rolled. The next shot's forecast, `game.guide`, is
// slow to work out, so it's read only once nothing else has to be said.
import ../rules/goal
import ../rules/marble { Marble }
import ../rules/round { Round }
import ../words { cup_name, loops }
import ./game
import ./sponge

// Below this, a marble seldom makes a whole loop.
const looping_rpm = 40

live is_marble_waiting = game.round.marbles.any(rolled => rolled.is_waiting())

pub live is_good_moment =
  game.can_roll and not sponge.is_taken and goal.would_fill(game.round, game.guide)

pub fn advice() -> Text {
  if @is_marble_waiting { return "Waiting for a clear spot." }
  if sponge.is_taken and game.round.studio.clay.is_sponge_dry() {
    return "The sponge is dry. Start over for fresh clay."
  }

  if sponge.is_taken { return "Hold the sponge on the clay to wet it." }
  if game.tally.in_hand == 0 { return "That was the last marble." }
  if not game.can_roll { return "" }
  if not @is_good_moment {
    if game.rpm == 0 { return "Kick the wheel to set it spinning." }
    if game.rpm < looping_rpm and game.tally.rolling == 0 {
      return "Kick again. A faster wheel makes tighter loops."
    }
  }

  prediction(game.round, game.guide)
}

// `ghost` is the shot's forecast.
fn prediction(playing: Round, ghost: Marble) -> Text {
  made = loops(ghost.winding.loops())
  match ghost.stage {
    :in_cup(cup) if goal.would_fill(playing, ghost) => "Roll now: {made}, then the {cup_name(cup)}!"
    :in_cup(cup) if goal.filler(playing, cup) is not none =>
      "This would reach the {cup_name(cup)} again."
    :in_cup(cup) => "This would reach the {cup_name(cup)}, but with {made}."
    :on_floor => "This would make {made}, then hit the floor."
    :on_ramp | :on_wheel | :in_air(_) => "Where the line ends, you’re on your own."
  }
}

// What if's shot can't be rolled this instant, so this never says to roll now.
pub fn what_if(playing: Round, ghost: Marble) -> Text {
  if ghost.stage is :in_cup(cup) and goal.would_fill(playing, ghost) {
    return "This would make {loops(ghost.winding.loops())}, then fill the {cup_name(cup)}."
  }

  prediction(playing, ghost)
}
