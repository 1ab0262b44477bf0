// What a marble would do if it were let go now, and nothing were touched afterward. It's found by
// rolling one, so it can't disagree with the real thing.
import ./marble { Marble, Shot, Studio }
import ./ramp { Ramp }

// The marble as it would be after `ticks` on the wheel, or at its end if that comes sooner.
pub fn forecast(studio: Studio, from: Ramp, ticks: Int) -> Marble {
  var imagined = copy studio
  var ghost = Marble(0, Shot { ramp: from, rpm: studio.wheel.rpm })

  // Once it's in the air, there's no more path to hide, so it's followed to its end.
  while ghost.stage is :in_air(_)
      or (not ghost.stage.is_end() and ghost.age < marble.ramp_ticks + ticks) {
    imagined.wheel.advance()
    ghost.advance(imagined)
  }

  ghost
}
