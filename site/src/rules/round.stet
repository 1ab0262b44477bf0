// One round of play: a wheel, a supply of marbles, and what has become of each.
import ./ball { Tilt }
import ./clay
import ./cups
import ./marble { Marble, Shot, Studio }
import ./plane { Bearing, Vec }
import ./ramp { Ramp }
import ./wheel { Wheel }

part proofs/round

// A marble has landed on the wheel, two have met, or the one with this number has ended.
pub type Happening = landed | collided | ended(number: Size)

pub type Round {
  pub readonly studio: Studio,
  pub readonly supply: Size,
  pub readonly can_move_cups: Bool,

  // Those that have been rolled, in order.
  pub readonly marbles: List<Marble> = [],
}
  claim @marbles.size <= @supply
  claim every rolled in @marbles {
    if rolled.stage is :in_cup(cup) { cup < @studio.cups.all.size }
  }

  // The pictures color a marble by its number, and its track by its place in the list.
  claim every i, rolled in @marbles { rolled.number == i }

  // The latest mark of a marble on the wheel was made with the wheel as it's now drawn.
  claim every rolled in @marbles { is_marked_at(rolled, @studio.wheel) }

  // Only the latest marble can be on the ramp.
  claim every i, rolled in @marbles {
    if rolled.stage == :on_ramp { i == @marbles.size - 1 }
  }

  // No marble lands on another. One that's on the wheel with no track has only just landed.
  claim every i, landed in @marbles {
    if landed.stage == :on_wheel and landed.track.is_empty() {
      every j, other in @marbles {
        if j != i and other.stage is :on_wheel | :in_air(_) {
          ball.are_clear(landed.ball, other.ball)
        }
      }
    }
  }

  // Whatever is done next, no marble disappears, and none leaves the place where it ended.
  claim every method {
    @marbles.size >= old @marbles.size and every i, before in old @marbles {
      if before.stage.is_end() { @marbles[i].stage == before.stage }
    }
  }

  // No marble is added to the supply, and cups that are fixed stay where they are.
  claim every method {
    @supply == old @supply
      and @can_move_cups == old @can_move_cups
      and (@can_move_cups or identical(@studio.cups, old @studio.cups))
  }

  // Only the player moves a cup.
  claim every method except [move_cup] { identical(@studio.cups, old @studio.cups) }

  // Only a tick moves a marble, marks the clay or turns the wheel, though a cup that's moved takes
  // its marbles with it.
  claim every method except [advance, move_cup] {
    identical(@studio.wheel.angle, old @studio.wheel.angle)
      and every i, before in old @marbles { identical(@marbles[i], before) }
  }

  // Clay that's wet stays wet for the rest of the round.
  claim every method { clay.stays_wet(old @studio.clay, @studio.clay) }

  // Only the sponge changes the clay, and only the player changes the tilt.
  claim every method except [wet] { identical(@studio.clay, old @studio.clay) }
  claim every method except [set_tilt] { @studio.tilt == old @studio.tilt }

spec fn is_marked_at(rolled: Marble, turning: Wheel) -> Bool {
  if rolled.stage == :on_wheel and rolled.track.last() is some(mark) { mark.turn == turning.turn() }
}

pub fn Round.new(take studio: Studio, supply: Size, can_move_cups: Bool = false) -> Round {
  Round { studio, supply, can_move_cups }
}

pub fn Round.kick(edit self) { @studio.wheel.kick() }

pub fn Round.brake(edit self) { @studio.wheel.brake() }

pub fn Round.reverse(edit self) { @studio.wheel.reverse() }

pub fn Round.set_tilt(edit self, tilt: Tilt) { @studio.tilt = tilt }

// Wets the clay that's now under a point of the room.
pub fn Round.wet(edit self, in_room: Vec) {
  @studio.clay.wet(@studio.wheel.turn().to_clay(in_room))
}

// Does nothing if the cups are fixed.
pub fn Round.move_cup(edit self, cup: Size, wanted: Bearing) {
  claim if @can_move_cups {
    cups.is_moved(old @studio.cups, @studio.cups, cup, wanted)
  } else {
    identical(self, old self)
  }

  // Nothing else changes, except that the marbles in that cup go with it.
  claim identical(@studio, Studio { ..old @studio, cups: @studio.cups })
  claim @marbles.size == old @marbles.size and every i, before in old @marbles {
    if @can_move_cups and before.stage == :in_cup(cup) {
      shift = @studio.cups.all[cup].center - (old @studio.cups).all[cup].center
      marble.is_carried(before, @marbles[i], shift)
    } else {
      identical(@marbles[i], before)
    }
  }

  if not @can_move_cups { return }
  stood = @studio.cups.all[cup].center
  @studio.cups.move(cup, wanted)
  shift = @studio.cups.all[cup].center - stood
  for edit rolled in @marbles {
    if rolled.stage == :in_cup(cup) { rolled.carry(shift) }
  }
}

pub fn Round.in_hand(self) -> Size { @supply - @marbles.size }

// The ramp takes one marble at a time.
pub fn Round.can_release(self) -> Bool {
  @in_hand() > 0 and not @marbles.any(rolled => rolled.stage == :on_ramp)
}

pub fn Round.release(edit self, from: Ramp) -> ignorable Bool {
  claim result == old @can_release()
  claim @marbles.size == old @marbles.size + (if result { 1 } else { 0 })

  // The new marble starts on the ramp that was asked for, so it has no track yet.
  claim if result {
    @marbles.last() is some(latest)
      and latest.stage == :on_ramp
      and latest.age == 0
      and latest.shot.ramp == from
  }

  if not @can_release() { return false }
  @marbles.push(Marble(@marbles.size, Shot { ramp: from, rpm: @studio.wheel.rpm }))
  true
}

// Moves everything on by a tick.
pub fn Round.advance(edit self) -> List<Happening> {
  claim identical(@studio, Studio { ..old @studio, wheel: turned(old @studio.wheel) })
  claim @marbles.size == old @marbles.size
  claim every i, before in old @marbles {
    marble.nears_its_end(before, @marbles[i], @studio.cups)
      and marble.leaves_its_mark(before, @marbles[i], @studio.wheel)
      and marble.keeps_its_course(before, @marbles[i])
      and marble.lands_when_clear(before, @marbles[i], @marbles[..i])
  }

  // After any bounces, every marble meets the round's own wheel, clay and tilt.
  claim every i, before in bounced(old @marbles) {
    marble.meets_the_clay(before, @marbles[i], @studio)
  }

  // Nothing else steers a marble that's touching no other.
  claim every i, before in old @marbles {
    if is_alone(old @marbles, i) { marble.meets_the_clay(before, @marbles[i], @studio) }
  }

  // The page learns of a marble's end in the tick when that comes, and in no other.
  claim every i, before in old @marbles {
    result.has(:ended(i)) == (@marbles[i].stage.is_end() and not before.stage.is_end())
  }

  var happened = List<Happening>()
  @studio.wheel.advance()
  if collide_all(edit @marbles) { happened.push(:collided) }
  advance_all(edit @marbles, @studio, edit happened)
  happened
}

fn advance_all(edit marbles: [Marble], studio: Studio, edit happened: List<Happening>) {
  proved require every i, rolled in marbles { rolled.number == i and not happened.has(:ended(i)) }

  claim every i, before in old marbles { marble.follows(before, marbles[i], studio) }
  claim every i, before in old marbles { marble.lands_when_clear(before, marbles[i], marbles[..i]) }
  claim every rolled in marbles { is_marked_at(rolled, studio.wheel) }
  claim every i, before in old marbles {
    happened.has(:ended(i)) == (marbles[i].stage.is_end() and not before.stage.is_end())
  }

  for i in 0..marbles.size {
    before = marbles[i].stage
    marbles[i].advance(studio, others: marbles[..i])
    rolled = marbles[i]
    if rolled.stage == before { continue }
    if rolled.stage == :on_wheel { happened.push(:landed) }
    if rolled.stage.is_end() { happened.push(:ended(rolled.number)) }
  }
}

fn turned(take turning: Wheel) -> Wheel {
  turning.advance()
  turning
}

fn bounced(take marbles: List<Marble>) -> List<Marble> {
  _ = collide_all(edit marbles)
  marbles
}

spec fn touch(marbles: [Marble], i: Size, j: Size) -> Bool {
  i != j
    and max(i, j) < marbles.size
    and marble.are_touching(marbles[min(i, j)], marbles[max(i, j)])
}

spec fn is_alone(marbles: [Marble], i: Size) -> Bool {
  every other in 0..marbles.size { not touch(marbles, i, other) }
}

// Whether two marbles touch each other, and neither touches a third.
spec fn are_a_pair(marbles: [Marble], i: Size, j: Size) -> Bool {
  i < j and every other in 0..marbles.size {
    touch(marbles, i, other) == (other == j) and touch(marbles, j, other) == (other == i)
  }
}

// Returns true if any two marbles met.
fn collide_all(edit marbles: [Marble]) -> Bool {
  // No marble is moved, and one that touches no other isn't changed at all.
  claim every i, before in old marbles { marble.is_only_deflected(before, marbles[i]) }
  claim every i, before in old marbles {
    if is_alone(old marbles, i) { identical(marbles[i], before) }
  }

  // Two that touch only each other bounce once, wherever they are in the list.
  claim every j, b in old marbles {
    every i, a in old marbles {
      if are_a_pair(old marbles, i, j) {
        identical((marbles[i].ball, marbles[j].ball), ball.bounced(a.ball, b.ball))
      }
    }
  }

  var have_met = false
  for later in 0..marbles.size {
    // The pairs that have had their turn have bounced, and the rest are as they were.
    invariant is_bounced_up_to(old marbles, marbles, later, 0)

    for earlier in 0..later {
      // The same holds partway through this marble's pairs.
      invariant is_bounced_up_to(old marbles, marbles, later, earlier)

      spec was = marbles
      if marble.collide(edit marbles[..later][earlier], edit marbles[later]) { have_met = true }
      proof bounces_one_more(old marbles, was, marbles, later, earlier)
    }
  }

  have_met
}

pub data Tally { in_hand: Int, rolling: Int, in_cups: Int, on_floor: Int }

pub fn Round.tally(self) -> Tally {
  // Every marble is counted once, and only once.
  claim result.in_hand + result.rolling + result.in_cups + result.on_floor == @supply

  Tally {
    in_hand: @in_hand(),
    rolling: @marbles.count(rolled => not rolled.stage.is_end()),
    in_cups: @marbles.count(rolled => rolled.stage is :in_cup(_)),
    on_floor: @marbles.count(rolled => rolled.stage == :on_floor),
  }
}
