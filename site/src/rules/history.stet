// A round, with a recording of each marble's roll. A round does the same whenever it's given the
// same moves in the same ticks, so a recording holds only those, and the round that they began
// from.
import ./ball { Tilt }
import ./plane { Bearing, Vec }
import ./ramp { Ramp }
import ./round { Happening, Round }

// All that a player can do to a round.
pub type Move =
  | kick
  | brake
  | reverse
  | set_tilt(Tilt)
  | wet(in_room: Vec)
  | move_cup(cup: Size, wanted: Bearing)
  | release(Ramp)

// One tick: the moves that were made since the last, and where the sponge was being held.
pub data Step { moves: List<Move>, sponge: Vec? }

// `start` is the round just after the marble's release. The last step is the one that ended it.
pub type Recording {
  pub readonly start: Round,
  pub readonly steps: List<Step> = [],

  // These are waiting for the next tick.
  moves: List<Move> = [],
}

pub type History {
  pub readonly round: Round,

  // These go by the marbles' numbers.
  pub readonly recordings: List<Recording> = [],
  pub readonly last_ended: Size? = none,
}
  claim @recordings.size == @round.marbles.size
  claim if @last_ended is some(number) {
    number < @round.marbles.size and @round.marbles[number].stage.is_end()
  }

  // While a marble is going, its recording has all that has been done to the round.
  claim every i, recording in @recordings {
    if not @round.marbles[i].stage.is_end() {
      identical(@round, after_moves(recording.latest(), recording.moves))
    }
  }

  // Nothing that's done later changes a moment that has been recorded, or adds to an ended roll.
  claim every method {
    @recordings.size >= old @recordings.size and every i, before in old @recordings {
      identical(@recordings[i].start, before.start)
        and @recordings[i].steps.size >= before.steps.size
        and identical(@recordings[i].steps[..before.steps.size], before.steps[..])
        and if (old @round).marbles[i].stage.is_end() { identical(@recordings[i], before) }
    }
  }

// What a replay shows, this many ticks after the release.
pub spec fn Recording.at(self, moment: Size) -> Round { after_steps(@start, @steps[..moment]) }

spec fn Recording.latest(self) -> Round { after_steps(@start, @steps) }

pub spec fn after_steps(start: Round, steps: [Step]) -> Round {
  last = steps.last() else return start
  ticked(after_moves(after_steps(start, steps[..steps.size - 1]), last.moves), last.sponge)
}

spec fn after_moves(start: Round, moves: [Move]) -> Round {
  last = moves.last() else return start
  moved(after_moves(start, moves[..moves.size - 1]), last)
}

fn moved(take playing: Round, move: Move) -> Round {
  make(edit playing, move)
  playing
}

fn ticked(take playing: Round, sponge: Vec?) -> Round {
  _ = tick(edit playing, sponge)
  playing
}

// No marble may have been rolled yet.
pub fn History.new(take fresh: Round) -> History {
  require fresh.marbles.is_empty()

  History { round: fresh }
}

// A release does nothing if the ramp isn't free, or no marble is left.
pub fn History.play(edit self, move: Move) {
  claim identical(@round, moved(old @round, move))

  // A new marble's replay begins with the round as its release left it.
  claim every i in old @recordings.size..@recordings.size {
    @recordings[i].steps.is_empty() and identical(@recordings[i].start, @round)
  }

  for i, edit recording in @recordings {
    if not @round.marbles[i].stage.is_end() { recording.moves.push(move) }
  }

  make(edit @round, move)
  if @round.marbles.size > @recordings.size { @recordings.push(Recording { start: @round }) }
}

// Moves the round on by a tick, during which the sponge may be held on the clay.
pub fn History.advance(edit self, sponge: Vec?) -> List<Happening> {
  claim identical(@round, ticked(old @round, sponge))

  // Each marble that was going gains one moment, which is the round as this tick leaves it.
  claim every i, before in old @recordings {
    if not (old @round).marbles[i].stage.is_end() {
      @recordings[i].steps.size == before.steps.size + 1
        and identical(@recordings[i].latest(), @round)
    }
  }

  for i, edit recording in @recordings {
    if not @round.marbles[i].stage.is_end() {
      recording.steps.push(Step { moves: replace(edit recording.moves, []), sponge })
    }
  }

  happened = tick(edit @round, sponge)
  for number in 0..@round.marbles.size {
    if happened.has(:ended(number)) { @last_ended = number }
  }

  happened
}

fn make(edit playing: Round, move: Move) {
  match move {
    :kick => playing.kick()
    :brake => playing.brake()
    :reverse => playing.reverse()
    :set_tilt(tilt) => playing.set_tilt(tilt)
    :wet(in_room) => playing.wet(in_room)
    :move_cup(cup, wanted) => playing.move_cup(cup, wanted)
    :release(from) => playing.release(from)
  }
}

fn tick(edit playing: Round, sponge: Vec?) -> List<Happening> {
  happened = playing.advance()
  if sponge is some(in_room) { playing.wet(in_room) }
  happened
}

pub fn repeat(edit playing: Round, step: Step) {
  claim identical(playing, ticked(after_moves(old playing, step.moves), step.sponge))

  for i, move in step.moves {
    invariant identical(playing, after_moves(old playing, step.moves[..i]))

    make(edit playing, move)
  }

  _ = tick(edit playing, step.sponge)
}
