// How far a marble that rolled off to the floor was from filling a cup.
import ./goal
import ./plane { Bearing, bearing_of }
import ./round { Round }

// `clockwise` is the degrees round the axis from the cup to where the marble came down. It's
// negative if the shorter way is counterclockwise.
pub data Miss { cup: Size, clockwise: Int, loops_short: Int }

// `at_end` has to be the round in the tick when the marble ended, since it rolls on over the floor,
// and later marbles fill cups.
pub fn Miss.of(at_end: Round, number: Size) -> Miss? {
  rolled = at_end.marbles[number]
  if rolled.stage != :on_floor or rolled.was_flicked() { return none }

  landing = bearing_of(rolled.ball.position)
  var nearest: Miss? = none
  for i, cup in at_end.studio.cups.all {
    if goal.filler(at_end, i) is not none { continue }
    clockwise = degrees_from(cup.bearing, landing)
    if nearest is some(best) and best.clockwise.abs() <= clockwise.abs() { continue }
    nearest = Miss { cup: i, clockwise, loops_short: max(0, cup.loops - rolled.winding.loops()) }
  }

  nearest
}

fn degrees_from(from: Bearing, to: Bearing) -> Int { (to - from + 179).floor_mod(360) - 179 }
