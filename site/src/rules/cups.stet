// The cups that stand round the rim, and which of them catches a falling marble.
import ./plane { Bearing, Vec, degrees_apart, degrees_from, is_within, toward }

part proofs/cups

pub const mouth_radius = 0.058

// To the outside of the rim.
pub const outer_radius = 0.0605

// From the axis to the middle of each cup, which puts the cup's edge just under the wheel's.
pub const ring_radius = 0.358

// Any marble may fall into a cup, but only one that has made `loops` loops fills it.
pub type Cup { pub readonly bearing: Bearing, pub readonly loops: Size, pub readonly center: Vec }

pub fn Cup.new(bearing: Bearing, loops: Size) -> Cup {
  Cup { bearing, loops, center: toward(bearing) * ring_radius }
}

// The square rules most points out cheaply.
pub fn Cup.is_under(self, point: Vec) -> Bool {
  // The mouth is a circle. The square takes nothing from it, beyond rounding.
  claim if result { (point - @center).length() <= mouth_radius }
  claim if is_within(point - @center, 1000.0)
      and (point - @center).length() <= mouth_radius - 1e-9 {
    result
  }

  offset = point - @center
  is_within(offset, mouth_radius) and offset.length() <= mouth_radius
}

// The two rims don't touch.
fn are_apart(a: Cup, b: Cup) -> Bool {
  is_within(a.center, 1.0)
    and is_within(b.center, 1.0)
    and (a.center - b.center).length() > 2.0 * outer_radius
}

pub type Cups { pub readonly all: List<Cup> }
  claim every i, a in @all {
    every j, b in @all { i == j or are_apart(a, b) }
  }

// This is none if any two of the cups would be too close together.
pub fn Cups.of(take all: List<Cup>) -> Cups? {
  claim (result is not none) == (every i, a in all {
    every j, b in all { i == j or are_apart(a, b) }
  })

  claim if result is some(standing) { identical(standing.all, all) }

  for i, a in all {
    for j, b in all {
      if i != j and not are_apart(a, b) { return none }
    }
  }

  Cups { all }
}

// Whether this cup could stand at a place, and touch none of the others.
pub fn Cups.has_room(self, number: Size, place: Bearing) -> Bool {
  @with_cup_at(number, place) is not none
}

fn Cups.with_cup_at(self, number: Size, place: Bearing) -> Cups? {
  var all = copy @all
  all[number] = Cup(place, all[number].loops)
  Cups.of(all)
}

// The next place that has room for this cup, going clockwise if `step` is 1, or back if it's -1.
pub fn Cups.next_place(self, number: Size, step: Int) -> Bearing {
  stands = @all[number].bearing
  for count in 1..360 {
    place = (stands + count * step).floor_mod(360)
    if @has_room(number, place) { return place }
  }

  stands
}

// This cup has gone where it was sent, or as near as there's room, and the others haven't changed.
pub spec fn is_moved(before: Cups, after: Cups, number: Size, wanted: Bearing) -> Bool {
  after.all.size == before.all.size
    and (every i, cup in before.all {
      after.all[i].loops == cup.loops and (i == number or identical(after.all[i], cup))
    })
    and every place: Bearing {
      if before.has_room(number, place) {
        degrees_apart(after.all[number].bearing, wanted) <= degrees_apart(place, wanted)
      }
    }
}

// Of two places that are as near to `wanted`, the cup takes the one that's the shorter trip.
pub fn Cups.move(edit self, number: Size, wanted: Bearing) {
  claim is_moved(old self, self, number, wanted)

  stood = @all[number].bearing
  var best = stood
  for place in 0..360 {
    // The best place so far has room, and no place that has been tried is nearer and has room too.
    invariant best == stood or @has_room(number, best)
    invariant every tried in 0..place {
      if @has_room(number, tried) { degrees_apart(best, wanted) <= degrees_apart(tried, wanted) }
    }

    is_nearer = (degrees_from(wanted, place).abs(), degrees_from(stood, place).abs())
      < (degrees_from(wanted, best).abs(), degrees_from(stood, best).abs())
    if is_nearer and @has_room(number, place) { best = place }
  }

  if best != stood {
    self = @with_cup_at(number, best) else panic("that place has room")
  }
}

// The position of the cup that catches a marble which comes down at `point`, if any does.
pub fn Cups.catching(self, point: Vec) -> Size? {
  require is_within(point, 1000.0)

  // It's the cup that's under the marble, and no other cup is under it too.
  claim every i, cup in @all { cup.is_under(point) == (result == i) }
  claim if result is some(i) { i < @all.size }

  // Two cups that are apart can't both be under one point.
  prove every a in @all {
    every b in @all {
      not (are_apart(a, b) and a.is_under(point) and b.is_under(point))
    }
  } by {
    share_no_point(a, b, point)
  }

  @all.find_where(cup => cup.is_under(point))
}
