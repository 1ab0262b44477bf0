// What a round is played for: to fill every cup, with as few marbles as possible.
import ./cups { Cups }
import ./marble { Marble }
import ./round { Round }

pub type Stars = Int where 1 <= it <= 3

// `marbles` is how many the win took: those up to the last one that was needed, and any later one
// that has ended. So a win has to be judged in the tick when it comes.
pub type Verdict = undecided | won(marbles: Int) | lost

// Whether a marble has ended in a cup, after as many loops as that cup asks for.
pub fn is_good(rolled: Marble, standing: Cups) -> Bool {
  rolled.stage is :in_cup(cup) and rolled.winding.loops() >= standing.all[cup].loops
}

// The number of the first marble that fills this cup.
pub fn filler(playing: Round, cup: Size) -> Size? {
  playing.marbles.find_where(
    rolled => rolled.stage == :in_cup(cup) and is_good(rolled, playing.studio.cups)
  )
}

// Whether a marble that's only forecast would fill a cup that's still empty.
pub fn would_fill(playing: Round, ghost: Marble) -> Bool {
  ghost.stage is :in_cup(cup)
    and is_good(ghost, playing.studio.cups)
    and filler(playing, cup) is none
}

pub fn filled_count(playing: Round) -> Int {
  var count = 0
  for cup in 0..playing.studio.cups.all.size {
    if filler(playing, cup) is not none { count += 1 }
  }

  count
}

pub fn first_empty_cup(playing: Round) -> Size? {
  for cup in 0..playing.studio.cups.all.size {
    if filler(playing, cup) is none { return cup }
  }

  none
}

pub fn verdict(playing: Round) -> Verdict {
  // It's won exactly when each cup holds a marble that looped as often as the cup asks.
  claim (result is :won(_)) == (every i, cup in playing.studio.cups.all {
    any rolled in playing.marbles {
      rolled.stage == :in_cup(i) and rolled.winding.loops() >= cup.loops
    }
  })

  // The stars come from this count. No miss escapes it, and no marble in hand is in it.
  claim if result is :won(marbles) {
    playing.marbles.count(rolled => rolled.stage.is_end()) <= marbles <= playing.marbles.size
  }

  // Nobody loses while they have a marble in hand or on its way, and nobody who has none is left
  // waiting for a verdict.
  claim if result is not :won(_) {
    (result == :lost)
      == (playing.marbles.size == playing.supply
        and playing.marbles.all(rolled => rolled.stage.is_end()))
  }

  var needed = 0
  for cup in 0..playing.studio.cups.all.size {
    number = filler(playing, cup) else return if is_spent(playing) { :lost } else { :undecided }
    needed = max(needed, number + 1)
  }

  :won(playing.marbles.count(rolled => rolled.number < needed or rolled.stage.is_end()))
}

fn is_spent(playing: Round) -> Bool {
  playing.in_hand() == 0 and playing.marbles.all(rolled => rolled.stage.is_end())
}

pub table stars(misses: Int, had_hint: Bool) -> Stars {
  0..=1 | false => 3
  0..=3 | _     => 2
  _     | _     => 1
}
