// Steps that the tests of the rules share. They suit a plain round and a recorded one alike.
import ./ball { Tilt }
import ./history { History, Move }
import ./lessons { Lesson }
import ./marble { Marble, Studio }
import ./plane { Bearing, Vec, vec }
import ./ramp { Ramp }
import ./round { Happening, Round }
import ./wheel { Wheel }

pub trait Playable {
  now(self) -> read Round
  make(edit self, move: Move)
  tick(edit self, sponge: Vec?) -> List<Happening>
}

pub History is Playable {
  fn now(self) -> read Round { @round }
  fn make(edit self, move: Move) { @play(move) }
  fn tick(edit self, sponge: Vec?) -> List<Happening> { @advance(sponge) }
}

pub Round is Playable {
  fn now(self) -> read Round { self }

  fn make(edit self, move: Move) {
    match move {
      :kick => @kick()
      :brake => @brake()
      :reverse => @reverse()
      :set_tilt(tilt) => @set_tilt(tilt)
      :wet(in_room) => @wet(in_room)
      :move_cup(cup, wanted) => @move_cup(cup, wanted)
      :release(from) => @release(from)
    }
  }

  fn tick(edit self, sponge: Vec?) -> List<Happening> {
    happened = @advance()
    if sponge is some(in_room) { @wet(in_room) }
    happened
  }
}

// A lesson whose wheel is coasting at exactly this speed.
pub fn coasting(lesson: Lesson, rpm: F64) -> Round {
  fresh = lesson.start()
  turning = Wheel(spin: fresh.studio.wheel.spin, rpm: rpm)
  Round(Studio { ..fresh.studio, wheel: turning }, fresh.supply, can_move_cups: fresh.can_move_cups)
}

// `sponge` is where that's being held.
pub fn Playable.run(edit self, ticks: Int, sponge: Vec? = none) -> ignorable List<Happening> {
  var heard = List<Happening>()
  for _ in 0..ticks { heard.append(@tick(sponge)) }
  heard
}

pub fn Playable.run_to_the_end(edit self) {
  while @now().tally().rolling > 0 { @run(1) }
}

// Kicks the wheel past a speed, and lets it coast down to that.
pub fn Playable.spin_to(edit self, rpm: F64) {
  while @now().studio.wheel.rpm < rpm {
    @make(:kick)
    @run(31)
  }

  while @now().studio.wheel.rpm > rpm { @run(1) }
}

// Returns the marble once it has ended, and any others have too.
pub fn Playable.roll(edit self, from: Ramp) -> ignorable Marble {
  @make(:release(from))
  @run_to_the_end()
  @now().marbles.last() else panic("one was just rolled")
}

// A move or a wait, in a form that can be generated. A point is in steps of 2.5 mm.
pub type Deed =
  | kick
  | brake
  | reverse
  | lean(Tilt)
  | dab(x: i8, y: i8)
  | scrub(x: i8, y: i8, ticks: u8)
  | move_cup(pick: u8, wanted: Bearing)
  | release(Ramp)
  | wait(ticks: u8)

// A cup that's moved is one of the first `cup_count`.
pub fn Playable.act(edit self, deed: Deed, cup_count: Size) {
  match deed {
    :kick => @make(:kick)
    :brake => @make(:brake)
    :reverse => @make(:reverse)
    :lean(tilt) => @make(:set_tilt(tilt))
    :dab(x, y) => @make(:wet(vec(F64(x), F64(y)) / 400.0))
    :scrub(x, y, ticks) => @run(ticks, sponge: vec(F64(x), F64(y)) / 400.0)
    :move_cup(pick, wanted) => @make(:move_cup(Int(pick) % cup_count, wanted))
    :release(from) => @make(:release(from))
    :wait(ticks) => @run(ticks)
  }
}
