// A round, with a recording of each marble's roll. A round does the same whenever it's given the
// same moves in the same ticks, so a recording holds only those, and the round that they began
// from.
import ./ball { Tilt }
import ./plane { Vec }
import ./ramp { Ramp }
import ./round { Happening, Round }

// All that a player can do to a round.
pub type Move = kick | brake | reverse | set_tilt(Tilt) | wet(in_room: Vec) | release(Ramp)

// One tick: the moves that were made since the last, and where the sponge was being held.
pub data Step { moves: List<Move>, sponge: Vec? }

// `start` is the round just after the marble's release. The last step is the one that ended it.
pub type Recording {
  pub readonly start: Round,
  pub readonly steps: List<Step> = [],

  // These are waiting for the next tick.
  moves: List<Move> = [],
}

pub type History {
  pub readonly round: Round,

  // These go by the marbles' numbers.
  pub readonly recordings: List<Recording> = [],
  pub readonly last_ended: Size? = none,
}

// No marble may have been rolled yet.
pub fn History.new(take fresh: Round) -> History {
  require fresh.marbles.is_empty()

  History { round: fresh }
}

// A release does nothing if the ramp isn't free, or no marble is left.
pub fn History.play(edit self, move: Move) {
  for i, edit recording in @recordings {
    if not @round.marbles[i].stage.is_end() { recording.moves.push(move) }
  }

  make(edit @round, move)
  if @round.marbles.size > @recordings.size { @recordings.push(Recording { start: @round }) }
}

// Moves the round on by a tick, during which the sponge may be held on the clay.
pub fn History.advance(edit self, sponge: Vec?) -> List<Happening> {
  for i, edit recording in @recordings {
    if not @round.marbles[i].stage.is_end() {
      recording.steps.push(Step { moves: replace(edit recording.moves, []), sponge })
    }
  }

  happened = tick(edit @round, sponge)
  for happening in happened {
    if happening is :ended(number) { @last_ended = number }
  }

  happened
}

fn make(edit playing: Round, move: Move) {
  match move {
    :kick => playing.kick()
    :brake => playing.brake()
    :reverse => playing.reverse()
    :set_tilt(tilt) => playing.set_tilt(tilt)
    :wet(in_room) => playing.wet(in_room)
    :release(from) => playing.release(from)
  }
}

fn tick(edit playing: Round, sponge: Vec?) -> List<Happening> {
  happened = playing.advance()
  if sponge is some(in_room) { playing.wet(in_room) }
  happened
}

pub fn repeat(edit playing: Round, step: Step) {
  for move in step.moves { make(edit playing, move) }
  _ = tick(edit playing, step.sponge)
}
