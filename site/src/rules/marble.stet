// A marble's life: down the ramp, round the wheel, and through the air to a cup or the floor.
import ./ball { Ball, Tilt }
import ./clay { Clay }
import ./cups { Cups }
import ./falling { drop_ticks, flick_ticks }
import ./mark { Mark }
import ./ramp { Ramp }
import ./wheel { Wheel, ticks_a_second }
import ./winding { Winding }

pub const ramp_ticks = 72

// A marble that's still on the wheel at this age is flicked off, since it might never leave.
pub const patience_ticks = 30 * ticks_a_second

// Everything that a marble meets.
pub data Studio { wheel: Wheel, clay: Clay, tilt: Tilt, cups: Cups }

// How a marble was sent off: the ramp's settings, and the wheel's speed at that moment.
pub data Shot { ramp: Ramp, rpm: F64 }

pub type Stage = on_ramp | on_wheel | in_air(lands_at: Int) | in_cup(cup: Size) | on_floor

pub fn Stage.is_end(self) -> Bool { self is :in_cup(_) | :on_floor }

pub type Marble {
  pub readonly number: Size,
  pub readonly shot: Shot,
  pub readonly stage: Stage = :on_ramp,
  pub readonly ball: Ball,
  pub readonly track: List<Mark> = [],
  pub readonly winding: Winding = Winding(),

  // In ticks, from its release to its end.
  pub readonly age: Int = 0,
}
  // No marble is still going 31 seconds after its release.
  claim @stage.is_end() or 0 <= @age < 31 * ticks_a_second
  claim match @stage {
    :on_ramp => @age < ramp_ticks
    :on_wheel => @age < patience_ticks
    :in_air(lands_at) => @age < lands_at <= patience_ticks + flick_ticks
    else => true
  }

pub fn Marble.new(number: Size, shot: Shot) -> Marble {
  Marble { number, shot, ball: shot.ramp.ball_at(0.0) }
}

pub fn Marble.was_flicked(self) -> Bool { @age >= patience_ticks + flick_ticks }

pub fn Marble.advance(edit self, studio: Studio) {
  // A marble that has ended stays where it ended, and any other gets older.
  claim if old @stage.is_end() { @stage == old @stage } else { @age == old @age + 1 }

  // It ends in the cup that it comes down in, and on the floor if it comes down in none.
  claim if @stage.is_end() and not old @stage.is_end() {
    every i, cup in studio.cups.all { (@stage == :in_cup(i)) == cup.is_under(@ball.position) }
  }

  claim if @stage is :in_cup(cup) { @stage == old @stage or cup < studio.cups.all.size }

  // Each tick on the wheel leaves one mark, where the marble is and with the wheel as it is.
  claim if old @stage == :on_wheel and @stage == :on_wheel {
    @track.last() is some(mark)
      and identical(@track, old @track + [mark])
      and mark.in_room == @ball.position
      and mark.turn == studio.wheel.turn()
  } else {
    identical(@track, old @track)
  }

  match @stage {
    :on_ramp => @run_down_ramp()
    :on_wheel => @roll(studio)
    :in_air(lands_at) => @fall(lands_at, studio.cups)
    :in_cup(cup) => falling.settle_in_cup(edit @ball, studio.cups.all[cup], @number)
    :on_floor => falling.settle_on_floor(edit @ball, studio.cups)
  }
}

fn Marble.run_down_ramp(edit self) {
  proved require @stage == :on_ramp

  @age += 1
  @ball = @shot.ramp.ball_at(F64(@age) / F64(ramp_ticks))
  if @age == ramp_ticks { @stage = :on_wheel }
}

fn Marble.roll(edit self, studio: Studio) {
  proved require @stage == :on_wheel

  @age += 1
  heading = @ball.velocity
  contact = @ball.roll(studio.wheel, studio.clay, studio.tilt)
  @winding.follow(heading, @ball.velocity, contact)
  if @ball.position.length() > wheel.radius {
    falling.tip_over_edge(edit @ball)
    @stage = :in_air(@age + drop_ticks)
  } else if @age == patience_ticks {
    falling.flick(edit @ball)
    @stage = :in_air(@age + flick_ticks)
  } else {
    @track.push(Mark(@ball.position, studio.wheel.turn(), contact))
  }
}

fn Marble.fall(edit self, lands_at: Int, standing: Cups) {
  proved require @stage == :in_air(lands_at)

  @age += 1
  falling.fly(edit @ball)
  if @age == lands_at {
    @stage = if standing.catching(@ball.position) is some(cup) { :in_cup(cup) } else { :on_floor }
  }
}

// Bounces two marbles off each other if they meet on the wheel, and returns true if they did.
pub fn collide(edit a: Marble, edit b: Marble) -> Bool {
  a.stage == :on_wheel and b.stage == :on_wheel and ball.collide(edit a.ball, edit b.ball)
}
