// A plain model of the wheel, from a mechanics textbook, which every tick of a round is held to. It
// has its own constants and helpers, so that it shares no mistake with the code or with its claims.
import math { pi, tau }
import random
import ./ball { Ball, Tilt }
import ./clay { Clay, Smear }
import ./cups { Cups }
import ./friction { Contact }
import ./lessons { Lesson }
import ./marble { Marble, Stage, Studio }
import ./plane { Vec, vec }
import ./ramp { Ramp }
import ./round { Round }

const seconds = 1.0 / 120.0
const gravity = 9.81
const marble_radius = 0.0135

// A solid ball's moment of inertia, for a mass of 1.
const inertia = 0.4 * marble_radius * marble_radius

fn direction(angle: F64) -> Vec { vec(angle.cos(), angle.sin()) }

fn compass(degrees: Int) -> Vec { direction(pi / 2.0 - F64(degrees) * pi / 180.0) }

// The cross product of straight up with a level vector.
fn up_cross(level: Vec) -> Vec { vec(-level.y, level.x) }

fn is_near_a_smear(smears: [Smear], on_clay: Vec, distance: F64) -> Bool {
  smears.any(smear => {
    middle = smear.from + smear.sweep / 2.0
    aside = (on_clay.y.atan2(on_clay.x) - middle + pi).floor_mod(tau) - pi
    nearest = direction(middle + aside.clamp(-smear.sweep / 2.0, smear.sweep / 2.0)) * smear.radius
    (on_clay - nearest).length() <= distance
  })
}

// Clay is wet within 22 mm of the nearest point of a smear's arc. On the very edge, rounding
// decides, so there the model goes by the round.
fn Model.is_wet(self, studio: Studio, in_room: Vec) -> Bool {
  on_clay = in_room.rotate(direction(-@angle))
  if is_near_a_smear(studio.clay.smears, on_clay, 0.022 - 1e-12) { return true }
  is_near_a_smear(studio.clay.smears, on_clay, 0.022 + 1e-12)
    and studio.clay.surface_at(studio.wheel.turn().to_clay(in_room)) == :wet
}

// What the model keeps track of, and how much it has seen, so that a test can tell it wasn't idle.
data Model {
  tilt: Tilt,
  angle: F64 = 0.0,
  bounces: Int = 0,
  slips_on_wet: Set<Size> = Set(),
  rolls_on_slope: Set<Size> = Set(),
}

// Equal masses bounce by reflecting their velocities about their center of mass.
fn Model.bounce(edit self, edit balls: [Ball], stages: [Stage]) {
  for j in 0..balls.size {
    for i in 0..j {
      if stages[i] != :on_wheel or stages[j] != :on_wheel { continue }
      gap = balls[j].position - balls[i].position
      center = (balls[i].velocity + balls[j].velocity) / 2.0
      own = balls[i].velocity - center
      if gap.length() > 2.0 * marble_radius or own.dot(gap) <= 0.0 { continue }
      reflected = own - gap * (2.0 * own.dot(gap) / gap.length_squared())
      balls[i].velocity = center + reflected
      balls[j].velocity = center - reflected
      if own.dot(gap) > 1e-9 { @bounces += 1 }
    }
  }
}

// `speed` is the wheel's, in radians a second.
fn Model.roll(edit self, edit body: Ball, number: Size, speed: F64, studio: Studio) -> Contact {
  body.position += body.velocity * seconds
  is_on_wet = @is_wet(studio, body.position)
  (grip, drag) = if is_on_wet { (0.012, 0.09) } else { (0.5, 0.022) }
  ground = up_cross(body.position + body.velocity * (seconds / 2.0)) * speed
  pull = compass(@tilt.downhill) * (gravity * (F64(@tilt.tenths) * pi / 1800.0).sin())
  body.velocity += (pull + (ground - body.velocity) * drag) * seconds

  // Friction is the impulse at the bottom of the ball that stops it sliding, up to Coulomb's limit.
  var turning = up_cross(body.spin) * ((1.0 - drag * seconds) / marble_radius)
  sliding = body.velocity + up_cross(turning) * marble_radius - ground
  needed = sliding / -(1.0 + marble_radius * marble_radius / inertia)
  limit = grip * gravity * seconds
  holds = needed.length() <= limit
  impulse = if holds { needed } else { needed * (limit / needed.length()) }
  body.velocity += impulse
  turning -= up_cross(impulse) * (marble_radius / inertia)
  body.spin = up_cross(turning) * -marble_radius

  if is_on_wet and not holds { _ = @slips_on_wet.add(number) }
  if @tilt.tenths > 0 and holds { _ = @rolls_on_slope.add(number) }
  if holds { :rolling } else { :slipping }
}

fn is_near(a: Vec, b: Vec) -> Bool { (a - b).length() < 1e-9 }

// The rim sends a marble outward at 0.22 meters a second, if it wasn't going faster.
fn tipped(body: Ball) -> Vec {
  out = body.position / body.position.length()
  out * max(0.22, body.velocity.dot(out)) + up_cross(out) * body.velocity.dot(up_cross(out))
}

// A marble is due 0.6 seconds after its release, and lands in the first tick from then on when
// there's room for it. If another is just touching its spot, rounding decides.
fn check_on_ramp(rolled: Marble, marbles: [Marble]) {
  from = rolled.shot.ramp
  spot = compass(from.around) * (F64(from.reach) / 1000.0)
  var room = 1.0
  for other in marbles {
    if other.number == rolled.number or other.stage.is_end() { continue }
    room = min(room, (other.ball.position - spot).length() - 2.0 * marble_radius)
  }

  if rolled.stage == :on_ramp {
    expect rolled.age < 72 or room < 1e-12
  } else {
    expect rolled.stage == :on_wheel and rolled.age >= 72 and room > -1e-12
    expect is_near(rolled.ball.position, spot)
    expect is_near(rolled.ball.velocity, compass(from.aim) * (F64(from.speed) / 100.0))
  }
}

fn check_off_wheel(before: Ball, stage: Stage, rolled: Marble, standing: Cups) {
  position = rolled.ball.position
  if stage is not :in_air(_) { return }
  expect is_near(position, before.position + before.velocity * seconds)
  if rolled.stage.is_end() {
    expect rolled.ball.height.is_near(-0.03, 1e-9) and rolled.stage == end_at(position, standing)
  }
}

fn end_at(position: Vec, standing: Cups) -> Stage {
  cup = standing.all.find_where(it => (compass(it.bearing) * 0.358 - position).length() <= 0.058)
  if cup is some(number) { :in_cup(number) } else { :on_floor }
}

// Each tick starts from the round's own marbles, since bounces would soon magnify any rounding.
fn Model.check_tick(edit self, edit playing: Round) {
  var balls = playing.marbles.map(rolled => rolled.ball)
  stages = playing.marbles.map(rolled => rolled.stage)
  _ = playing.advance()

  wheel = playing.studio.wheel
  speed = wheel.rpm * tau / 60.0 * (if wheel.spin == :clockwise { -1.0 } else { 1.0 })
  @angle += speed * seconds
  @bounce(edit balls, stages)
  for i, rolled in playing.marbles {
    if stages[i] == :on_ramp { check_on_ramp(rolled, playing.marbles) }
    if stages[i] != :on_wheel {
      check_off_wheel(balls[i], stages[i], rolled, playing.studio.cups)
      continue
    }

    contact = @roll(edit balls[i], i, speed, playing.studio)
    expected = balls[i]
    expect is_near(rolled.ball.position, expected.position)
    expect (rolled.stage == :on_wheel) == (expected.position.length() <= 0.3 and rolled.age < 3600)
    if rolled.stage != :on_wheel {
      if rolled.age < 3600 { expect is_near(rolled.ball.velocity, tipped(expected)) }
      continue
    }

    expect is_near(rolled.ball.velocity, expected.velocity)
    expect is_near(rolled.ball.spin, expected.spin)
    mark = rolled.track.last() else panic("a tick on the wheel leaves a mark")
    expect mark.contact == contact and is_near(mark.in_room, expected.position)
    expect is_near(mark.on_clay.rotate(direction(@angle)), expected.position)
  }
}

type Move = kick | brake | reverse | lean(Tilt) | wet(x: i8, y: i8)

// The player makes a move and rolls a marble, which has landed by the next turn.
fn Model.take_turn(edit self, edit playing: Round, move: Move, from: Ramp) {
  match move {
    :kick => playing.kick()
    :brake => playing.brake()
    :reverse => playing.reverse()
    :wet(x, y) => playing.wet(vec(F64(x), F64(y)) / 400.0)
    :lean(tilt) => {
      playing.set_tilt(tilt)
      @tilt = tilt
    }
  }

  playing.release(from)
  for _ in 0..80 { @check_tick(edit playing) }
  while playing.marbles.any(rolled => rolled.stage == :on_ramp) { @check_tick(edit playing) }
}

test "in a crowd of twelve, on wet and tilted clay, every marble moves as the textbook says" {
  smears = [
    Smear { radius: 0.12, from: 5.0, sweep: 2.5 },
    Smear { radius: 0.2, from: 2.0, sweep: 1.0 },
  ]
  studio = Studio { ..Lesson.free_play.start().studio, clay: Clay { smears } }
  var playing = Round(studio, 12), model = Model { tilt: Tilt {} }
  if each(false, true) { playing.reverse() }
  for _ in 0..3 { playing.kick() }
  for i in 0..12 {
    move: Move = if i % 3 == 0 {
      :lean(Tilt { tenths: 1 + i / 3, downhill: 30 * i })
    } else {
      :kick
    }

    model.take_turn(edit playing, move, Ramp {
      around: 30 * i,
      reach: 50,
      aim: 25 * i,
      speed: 5 + i,
    })
  }

  while playing.tally().rolling > 0 { model.check_tick(edit playing) }
  expect model.bounces >= 5 and model.slips_on_wet.size == 12 and model.rolls_on_slope.size == 12

  // Each comes to rest where it's said to be.
  for _ in 0..360 { model.check_tick(edit playing) }
  expect playing.marbles.all(rolled => rolled.stage == end_at(rolled.ball.position, studio.cups))
  expect playing.tally().in_cups >= 2 and playing.tally().on_floor >= 2
}

type Turns = List<(Move, Ramp)> where it.size <= 12

test "in any lesson, whatever the player does, every marble moves as the textbook says" (
  lesson: Lesson,
  kicks: u8,
  turns: Turns,
) {
  var playing = lesson.start()
  var model = Model { tilt: playing.studio.tilt }
  for _ in 0..kicks % 5 { playing.kick() }
  for (move, from) in turns { model.take_turn(edit playing, move, from) }
  for _ in 0..240 { model.check_tick(edit playing) }
}

// The shots are slow and near the axis, where marbles stay in each other's way.
test "marbles that are rolled into a huddle land as soon as there's room, and no sooner" {
  var rng = random.new(each(0..10))
  var playing = Lesson.free_play.start(), model = Model { tilt: Tilt {} }
  while playing.in_hand() > 0 {
    from = Ramp { around: rng.below(360), reach: rng.below(15), aim: rng.below(360), speed: 5 }
    model.take_turn(edit playing, :kick, from)
  }

  while playing.tally().rolling > 0 { model.check_tick(edit playing) }
}

test "twelve marbles that are aimed at the six cups come to rest two in each" {
  var playing = Lesson.free_play.start(), model = Model { tilt: Tilt {} }
  for i in 0..12 {
    model.take_turn(edit playing, :brake, Ramp {
      around: 0,
      reach: 0,
      aim: 30 + 60 * (i % 6),
      speed: 35,
    })
  }

  for _ in 0..480 { model.check_tick(edit playing) }
  for i, rolled in playing.marbles {
    expect rolled.stage == :in_cup(i % 6)
    expect end_at(rolled.ball.position, playing.studio.cups) == :in_cup(i % 6)
  }
}

// Its first tick takes it 2 mm outward, to the very edge of the wet ring.
test "a marble that comes to a smear's very edge moves as on one surface or the other" {
  var playing = Lesson.wet_ring.start(), model = Model { tilt: Tilt {} }
  playing.kick()
  model.take_turn(edit playing, :kick, Ramp { around: 91, reach: 146, aim: 91, speed: 24 })
  expect playing.marbles[0].track[0].on_clay.length().is_near(0.17 - 0.022, 1e-15)
}
