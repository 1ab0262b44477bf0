// The round that plays itself until the player starts their own.
import ../rules/demo

pub var is_on = true
pub var round = demo.start(9)

// How many times it has come to its end and begun again.
pub var repeats = 0

// It's a still picture for someone who has asked for less motion.
var wants_less_motion = Window.matches_media("(prefers-reduced-motion: reduce)")
pub live is_still = @is_on and @wants_less_motion

pub fn stop() { @is_on = false }

pub fn advance() {
  demo.take_turn(edit @round)
  _ = @round.advance()
  if demo.is_over(@round) {
    @round = demo.start(0)
    @repeats += 1
  }
}
