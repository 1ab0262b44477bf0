// The round that plays itself on the first screen.
import ./lessons { Lesson, first_ramp }
import ./round { Round }
import ./wheel { ticks_a_second }

const marble_count = 5
const lowest_rpm = 66.0
const ticks_apart = 5 * ticks_a_second

// A demo that has already run for some seconds.
pub fn start(seconds: Int) -> Round {
  var shown = Round(Lesson.free_play.start().studio, marble_count)
  for _ in 0..seconds * ticks_a_second {
    take_turn(edit shown)
    _ = shown.advance()
  }

  shown
}

// Does what a player might do in this tick.
pub fn take_turn(edit shown: Round) {
  if shown.studio.wheel.foot != :lifted { return }
  if shown.studio.wheel.rpm < lowest_rpm {
    shown.kick()
  } else if shown.marbles.all(rolled => rolled.stage.is_end() or rolled.age >= ticks_apart) {
    shown.release(first_ramp)
  }
}

pub fn is_over(shown: Round) -> Bool { shown.in_hand() == 0 and shown.tally().rolling == 0 }
