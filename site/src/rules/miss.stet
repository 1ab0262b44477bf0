// How far a marble that rolled off to the floor was from filling a cup.
import ./goal
import ./plane { bearing_of, degrees_apart, degrees_from }
import ./round { Round }

// `clockwise` is the degrees round the axis from the cup to where the marble came down. It's
// negative if the shorter way is counterclockwise.
pub data Miss { cup: Size, clockwise: Int, loops_short: Int }

// `at_end` has to be the round in the tick when the marble ended, since it rolls on over the floor,
// and later marbles fill cups.
pub fn Miss.of(at_end: Round, number: Size) -> Miss? {
  spec landed = at_end.marbles[number]
  spec standing = at_end.studio.cups.all
  spec came_down = bearing_of(landed.ball.position)

  claim (result is not none)
    == (landed.stage == :on_floor
      and not landed.was_flicked()
      and any i in 0..standing.size { not is_filled(at_end, i) })

  // It's measured from an unfilled cup, by the shorter way round.
  claim if result is some(missed) {
    missed.cup < standing.size
      and not is_filled(at_end, missed.cup)
      and missed.clockwise.abs() == degrees_apart(standing[missed.cup].bearing, came_down)
      and (standing[missed.cup].bearing + missed.clockwise + 360) % 360 == came_down
      and missed.loops_short == max(0, standing[missed.cup].loops - landed.winding.loops())
  }

  // No unfilled cup is nearer, and none that's listed earlier is as near.
  claim if result is some(missed) {
    every i, cup in standing {
      if not is_filled(at_end, i) {
        (missed.clockwise.abs(), missed.cup) <= (degrees_apart(cup.bearing, came_down), i)
      }
    }
  }

  rolled = at_end.marbles[number]
  if rolled.stage != :on_floor or rolled.was_flicked() { return none }

  landing = bearing_of(rolled.ball.position)
  var nearest: Miss? = none
  for i, cup in at_end.studio.cups.all {
    if goal.filler(at_end, i) is not none { continue }
    clockwise = degrees_from(cup.bearing, landing)
    if nearest is some(best) and best.clockwise.abs() <= clockwise.abs() { continue }
    nearest = Miss { cup: i, clockwise, loops_short: max(0, cup.loops - rolled.winding.loops()) }
  }

  nearest
}

spec fn is_filled(playing: Round, cup: Size) -> Bool {
  any rolled in playing.marbles {
    rolled.stage == :in_cup(cup) and rolled.winding.loops() >= playing.studio.cups.all[cup].loops
  }
}
