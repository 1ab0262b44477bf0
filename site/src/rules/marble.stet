// A marble's life: down the ramp, round the wheel, and through the air to a cup or the floor.
import ./ball { Ball, Tilt }
import ./clay { Clay }
import ./cups { Cups }
import ./falling { drop_ticks, flick_ticks }
import ./friction { Contact }
import ./mark { Mark }
import ./plane { Vec }
import ./ramp { Ramp }
import ./wheel { Wheel, ticks_a_second }
import ./winding { Winding }

// A marble lands at this age, unless it has to wait for a clear spot.
pub const ramp_ticks = 72

// A marble that's still on the wheel at this age is flicked off, since it might never leave.
pub const patience_ticks = 30 * ticks_a_second

// Everything that a marble meets.
pub data Studio { wheel: Wheel, clay: Clay, tilt: Tilt, cups: Cups }

// How a marble was sent off: the ramp's settings, and the wheel's speed at that moment.
pub data Shot { ramp: Ramp, rpm: F64 }

pub type Stage = on_ramp | on_wheel | in_air(lands_at: Int) | in_cup(cup: Size) | on_floor

pub fn Stage.is_end(self) -> Bool { self is :in_cup(_) | :on_floor }

pub type Marble {
  pub readonly number: Size,
  pub readonly shot: Shot,
  pub readonly stage: Stage = :on_ramp,
  pub readonly ball: Ball,
  pub readonly track: List<Mark> = [],
  pub readonly winding: Winding = Winding(),

  // In ticks, from its release to its end.
  pub readonly age: Int = 0,

  // How many of those it has spent waiting on the ramp.
  waited: Int = 0,
}
  // No marble is still going 31 seconds after its release.
  claim @stage.is_end() or 0 <= @age < 31 * ticks_a_second
  claim match @stage {
    :on_ramp => @age < patience_ticks and @waited == max(0, @age + 1 - ramp_ticks)
    :on_wheel => @age < patience_ticks
    :in_air(lands_at) => @age < lands_at <= patience_ticks + flick_ticks
    else => true
  }

  // While it's on the wheel, its track has a mark for every tick there, and ends where it is.
  claim if @stage == :on_ramp { @track.is_empty() }
  claim if @stage == :on_wheel {
    @track.size == @age - ramp_ticks - @waited
      and if @track.last() is some(mark) { mark.in_room == @ball.position }
  }

pub fn Marble.new(number: Size, shot: Shot) -> Marble {
  Marble { number, shot, ball: shot.ramp.ball_at(0.0) }
}

pub fn Marble.is_waiting(self) -> Bool { @stage == :on_ramp and @waited > 0 }

pub fn Marble.was_flicked(self) -> Bool { @age >= patience_ticks + flick_ticks }

// Whether a marble on the wheel rolls or slips. One that has only just landed has no mark to say,
// so its first step is tried.
pub fn Marble.contact(self, studio: Studio) -> Contact {
  if @track.last() is some(mark) { return mark.contact }
  var landed = copy @ball
  landed.roll(studio.wheel, studio.clay, studio.tilt)
}

// A marble that has ended stays where it ended. Any other gets older, and ends in the cup that it
// comes down in, or on the floor if it comes down in none.
pub spec fn nears_its_end(before: Marble, after: Marble, standing: Cups) -> Bool {
  if before.stage.is_end() { return after.stage == before.stage }
  after.age == before.age + 1
    and if after.stage.is_end() {
      every i, cup in standing.all {
        (after.stage == :in_cup(i)) == cup.is_under(after.ball.position)
      }
    }
}

// Each tick on the wheel leaves one mark, where the marble is and with the wheel as it is.
pub spec fn leaves_its_mark(before: Marble, after: Marble, turning: Wheel) -> Bool {
  if before.stage == :on_wheel and after.stage == :on_wheel {
    after.track.last() is some(mark)
      and identical(after.track, before.track + [mark])
      and mark.in_room == after.ball.position
      and mark.turn == turning.turn()
  } else {
    identical(after.track, before.track)
  }
}

// A marble on the wheel moves as this studio's wheel, clay and tilt make it, and its mark says
// whether it rolled or slipped. It stays on until it passes the rim or its time is up.
pub spec fn meets_the_clay(before: Marble, after: Marble, studio: Studio) -> Bool {
  if before.stage != :on_wheel { return true }
  if not (ball.rolled(before.ball, studio.wheel, studio.clay, studio.tilt) returns _) {
    return false
  }

  (moved, contact) = ball.rolled(before.ball, studio.wheel, studio.clay, studio.tilt)
  if moved.position.length() > wheel.radius or after.age == patience_ticks {
    after.stage is :in_air(_) and identical(after.ball.position, moved.position)
  } else {
    after.stage == :on_wheel
      and identical(after.ball, moved)
      and after.track.last()?.contact == contact
  }
}

// A marble follows its ramp, and however long it waits at the lip, it lands as it was sent. In the
// air it flies straight on, as seen from above, until it's due to land.
pub spec fn keeps_its_course(before: Marble, after: Marble) -> Bool {
  match before.stage {
    :on_ramp if after.age < ramp_ticks => after.stage == :on_ramp
      and identical(after.ball, before.shot.ramp.ball_at(F64(after.age) / F64(ramp_ticks)))
    :on_ramp if after.age == patience_ticks => after.stage is :in_air(_)
    :on_ramp if after.stage == :on_wheel => identical(after.ball, before.shot.ramp.ball_at(1.0))
    :on_ramp => after.is_waiting() and identical(after.ball, before.shot.ramp.ball_at_lip())
    :in_air(lands_at) => {
      (from, to) = (before.ball, after.ball)
      identical(to.position, from.position + from.velocity * wheel.tick)
        and identical(to.velocity, from.velocity)
        and if after.age == lands_at { after.stage.is_end() } else { after.stage == before.stage }
    }
    else => true
  }
}

// A marble that's due lands if none of the others is at its spot, and otherwise it doesn't.
pub spec fn lands_when_clear(before: Marble, after: Marble, others: [Marble]) -> Bool {
  if before.stage == :on_ramp and ramp_ticks <= after.age < patience_ticks {
    (after.stage == :on_wheel) == (every other in others {
      if other.stage is :on_wheel | :in_air(_) {
        ball.are_clear(before.shot.ramp.ball_at(1.0), other.ball)
      }
    })
  }
}

// All that's promised of a marble's tick, whatever other marbles there are.
pub spec fn follows(before: Marble, after: Marble, studio: Studio) -> Bool {
  after.number == before.number
    and identical(after.shot, before.shot)
    and keeps_its_course(before, after)
    and nears_its_end(before, after, studio.cups)
    and leaves_its_mark(before, after, studio.wheel)
    and meets_the_clay(before, after, studio)
    and if after.stage is :in_cup(cup) { after.stage == before.stage or cup < studio.cups.all.size }
}

// `others` are the marbles that it mustn't land on, which have already had this tick.
pub fn Marble.advance(edit self, studio: Studio, others: [Marble] = []) {
  claim follows(old self, self, studio)
  claim lands_when_clear(old self, self, others)

  match @stage {
    :on_ramp => @run_down_ramp(others)
    :on_wheel => @roll(studio)
    :in_air(lands_at) => @fall(lands_at, studio.cups)
    :in_cup(cup) => falling.settle_in_cup(edit @ball, studio.cups.all[cup], @number)
    :on_floor => falling.settle_on_floor(edit @ball, studio.cups)
  }
}

// Until a marble has left the wheel, its tick is the same wherever the cups stand.
pub proof fn ignores_the_cups(before: Marble, studio: Studio, others: [Marble], moved: Cups) {
  require before.stage is :on_ramp | :on_wheel

  claim if advanced(before, studio, others) returns after {
    identical(after, advanced(before, Studio { ..studio, cups: moved }, others))
  }
}

fn advanced(take rolled: Marble, studio: Studio, others: [Marble]) -> Marble {
  rolled.advance(studio, others: others)
  rolled
}

fn Marble.run_down_ramp(edit self, others: [Marble]) {
  proved require @stage == :on_ramp

  @age += 1
  landing = @shot.ramp.ball_at(1.0)
  if @age < ramp_ticks {
    @ball = @shot.ramp.ball_at(F64(@age) / F64(ramp_ticks))
  } else if @age == patience_ticks {
    // Any marble that's in its way is older, and so is flicked first. This bounds the wait anyway.
    falling.flick(edit @ball)
    @stage = :in_air(@age + flick_ticks)
  } else if others.all(other => other.leaves_room_for(landing)) {
    @ball = landing
    @stage = :on_wheel
  } else {
    @ball = @shot.ramp.ball_at_lip()
    @waited += 1
  }
}

// A marble that has just been flicked is in the air, but hasn't yet got out of the way.
fn Marble.leaves_room_for(self, landing: Ball) -> Bool {
  @stage is not :on_wheel | :in_air(_)
    or (@ball.position - landing.position).length() > 2.0 * ball.radius
}

fn Marble.roll(edit self, studio: Studio) {
  proved require @stage == :on_wheel

  @age += 1
  heading = @ball.velocity
  contact = @ball.roll(studio.wheel, studio.clay, studio.tilt)
  @winding.follow(heading, contact)
  if @ball.position.length() > wheel.radius {
    falling.tip_over_edge(edit @ball)
    @stage = :in_air(@age + drop_ticks)
  } else if @age == patience_ticks {
    falling.flick(edit @ball)
    @stage = :in_air(@age + flick_ticks)
  } else {
    @track.push(Mark(@ball.position, studio.wheel.turn(), contact))
  }
}

fn Marble.fall(edit self, lands_at: Int, standing: Cups) {
  proved require @stage == :in_air(lands_at)

  @age += 1
  falling.fly(edit @ball)
  if @age == lands_at {
    @stage = if standing.catching(@ball.position) is some(cup) { :in_cup(cup) } else { :on_floor }
  }
}

// Takes a marble along with the cup that it lies in.
pub fn Marble.carry(edit self, by: Vec) {
  proved require @stage is :in_cup(_)

  claim is_carried(old self, self, by)

  @ball.position += by
}

pub spec fn is_carried(before: Marble, after: Marble, by: Vec) -> Bool {
  identical(after, Marble {
    ..before,
    ball: Ball { ..before.ball, position: before.ball.position + by },
  })
}

// Whether two marbles are the same in all but their velocity.
pub spec fn is_only_deflected(before: Marble, after: Marble) -> Bool {
  identical(after, Marble { ..before, ball: Ball { ..before.ball, velocity: after.ball.velocity } })
}

pub spec fn are_touching(a: Marble, b: Marble) -> Bool {
  a.stage == :on_wheel and b.stage == :on_wheel and not ball.are_clear(a.ball, b.ball)
}

// Bounces two marbles off each other if they meet on the wheel, and returns true if they did.
pub fn collide(edit a: Marble, edit b: Marble) -> Bool {
  claim is_only_deflected(old a, a) and is_only_deflected(old b, b)
  claim if are_touching(old a, old b) {
    identical((a.ball, b.ball), ball.bounced(old a.ball, old b.ball))
  } else {
    identical(a, old a) and identical(b, old b)
  }

  a.stage == :on_wheel and b.stage == :on_wheel and ball.collide(edit a.ball, edit b.ball)
}
