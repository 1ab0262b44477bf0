import ./ball { Tilt }
import ./history { History, Move }
import ./lessons { Lesson }
import ./plane { Vec, vec }
import ./playable { Deed, Playable }
import ./round { Happening }

// A plain round gets the same moves as the history. It's copied whole at each marble's release and
// end, and every `stride` ticks between them.
data Filmed {
  played: History,
  model: Round,
  stride: Int,
  films: List<List<Round>> = [],
  collisions: Int = 0,
}

fn Filmed.new(lesson: Lesson, stride: Int) -> Filmed {
  Filmed { played: History(lesson.start()), model: lesson.start(), stride }
}

// The model's moves are made here, so that they share nothing with the history's.
Filmed is Playable {
  fn now(self) -> read Round { @model }

  fn make(edit self, move: Move) {
    @played.play(move)
    match move {
      :kick => @model.kick()
      :brake => @model.brake()
      :reverse => @model.reverse()
      :set_tilt(tilt) => @model.set_tilt(tilt)
      :wet(in_room) => @model.wet(in_room)
      :move_cup(cup, wanted) => @model.move_cup(cup, wanted)
      :release(from) => if @model.release(from) { @films.push([@model]) }
    }
  }

  fn tick(edit self, sponge: Vec?) -> List<Happening> {
    were_going = @model.marbles.map(rolled => not rolled.stage.is_end())
    happened = @model.advance()
    if sponge is some(in_room) { @model.wet(in_room) }
    expect @played.advance(sponge) == happened
    if happened.has(:collided) { @collisions += 1 }
    for number, was_going in were_going {
      rolled = @model.marbles[number]
      if was_going and (rolled.age % @stride == 0 or rolled.stage.is_end()) {
        @films[number].push(@model)
      }
    }

    happened
  }
}

fn Filmed.replay(self, number: Size) -> Replay {
  replay = Replay(@played.recordings[number], number)
  expect replay.length() == @model.marbles[number].age and replay.is_at_end()
  expect replay.shown == @films[number].last() and replay.at_end == replay.shown
  replay
}

test "every moment of twelve crowded rolls is as it was, whether it's reached forward or backward" {
  set_time_limit(120s)
  var filmed = Filmed(:free_play, 1)
  for _ in 0..4 { filmed.make(:kick) }
  filmed.run(120)
  while filmed.model.studio.wheel.rpm > 80.0 { filmed.run(1) }
  for i in 0..12 {
    while not filmed.model.can_release() { filmed.run(1) }
    filmed.make(:release(lessons.first_ramp))
    filmed.run(20, sponge: if i % 4 == 2 { vec(0.0, 0.02 * F64(i)) } else { none })
    match i {
      1 | 5 | 11 => filmed.make(:kick)
      3 => filmed.make(:brake)
      4 => filmed.make(:wet(vec(-0.1, 0.1)))
      6 | 8 | 9 => filmed.make(:move_cup(i - 6, 40 * i - 100))
      7 => filmed.make(:set_tilt(Tilt { tenths: 4, downhill: 45 }))
      10 => filmed.make(:reverse)
      else => {}
    }
  }

  filmed.run_to_the_end()
  expect filmed.films.size == 12 and filmed.collisions > 0 and filmed.played.round == filmed.model
  for number, film in filmed.films {
    var replay = filmed.replay(number)
    for moment in reverse 0..film.size {
      replay.wind_to(moment)
      expect replay.shown == film[moment]
    }

    for moment in 0..film.size {
      replay.wind_to(moment)
      expect replay.shown == film[moment]
    }
  }
}

test "whatever the player does, a replay that jumps about shows the round as it was" (
  lesson: Lesson,
  deeds: List<Deed>,
  jumps: List<u16>,
) {
  set_time_limit(120s)

  // A copy of every tick of several long rolls would take gigabytes.
  var filmed = Filmed(lesson, 17)
  for deed in deeds { filmed.act(deed, 6) }
  filmed.run_to_the_end()
  expect filmed.played.round == filmed.model
  for number, film in filmed.films {
    var replay = filmed.replay(number)
    for jump in jumps {
      then = film[Int(jump) % film.size]
      replay.wind_to(then.marbles[number].age)
      expect replay.shown == then
    }
  }
}
