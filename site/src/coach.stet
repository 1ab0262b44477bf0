// What the coach says of a shot that hasn't been rolled. `ghost` is that shot's forecast.
import ./rules/goal
import ./rules/marble { Marble }
import ./rules/round { Round }
import ./rules/wheel { whole_rpm }
import ./words { cup_name, loops }

// Below this, a marble seldom makes a whole loop.
const looping_rpm = 40

pub fn is_good_moment(playing: Round, ghost: Marble, has_sponge: Bool) -> Bool {
  playing.can_release() and not has_sponge and goal.would_fill(playing, ghost)
}

pub fn advice(playing: Round, ghost: Marble, has_sponge: Bool) -> Text {
  if playing.marbles.any(rolled => rolled.is_waiting()) { return "Waiting for a clear spot." }
  if has_sponge and playing.studio.clay.is_sponge_dry() {
    return "The sponge is dry. Start over for fresh clay."
  }

  if has_sponge { return "Hold the sponge on the clay to wet it." }
  if playing.in_hand() == 0 { return "That was the last marble." }
  if not playing.can_release() { return "" }
  if not is_good_moment(playing, ghost, has_sponge) {
    rpm = whole_rpm(playing.studio.wheel.rpm)
    if rpm == 0 { return "Kick the wheel to set it spinning." }
    if rpm < looping_rpm and playing.tally().rolling == 0 {
      return "Kick again. A faster wheel makes tighter loops."
    }
  }

  prediction(playing, ghost)
}

fn prediction(playing: Round, ghost: Marble) -> Text {
  made = loops(ghost.winding.loops())
  match ghost.stage {
    :in_cup(cup) if goal.would_fill(playing, ghost) => "Roll now: {made}, then the {cup_name(cup)}!"
    :in_cup(cup) if goal.filler(playing, cup) is not none =>
      "This would reach the {cup_name(cup)} again."
    :in_cup(cup) => "This would reach the {cup_name(cup)}, but with {made}."
    :on_floor => "This would make {made}, then hit the floor."
    :on_ramp | :on_wheel | :in_air(_) => "Where the line ends, you’re on your own."
  }
}

// What if's shot can't be rolled this instant, so this never says to roll now.
pub fn what_if(playing: Round, ghost: Marble) -> Text {
  if ghost.stage is :in_cup(cup) and goal.would_fill(playing, ghost) {
    return "This would make {loops(ghost.winding.loops())}, then fill the {cup_name(cup)}."
  }

  prediction(playing, ghost)
}
