// The cups that stand round the rim, and which of them catches a falling marble.
import ./plane { Bearing, Vec, is_within, toward }

pub const mouth_radius = 0.058

// From the axis to the middle of each cup, which puts the cup's edge just under the wheel's.
pub const ring_radius = 0.358

// Any marble may fall into a cup, but only one that has made `loops` loops fills it.
pub type Cup { pub readonly bearing: Bearing, pub readonly loops: Size, pub readonly center: Vec }

pub fn Cup.new(bearing: Bearing, loops: Size) -> Cup {
  Cup { bearing, loops, center: toward(bearing) * ring_radius }
}

// The square rules most points out cheaply, and is what the proof about overlaps relies on.
pub fn Cup.is_under(self, point: Vec) -> Bool {
  // The mouth is a circle. The square takes nothing from it, beyond rounding.
  claim if result { (point - @center).length() <= mouth_radius }
  claim if is_within(point - @center, 1000.0)
      and (point - @center).length() <= mouth_radius - 1e-9 {
    result
  }

  offset = point - @center
  is_within(offset, mouth_radius) and offset.length() <= mouth_radius
}

// The squares round the two mouths have a millimeter between them.
fn are_apart(a: Cup, b: Cup) -> Bool {
  is_within(a.center, 1.0)
    and is_within(b.center, 1.0)
    and not is_within(a.center - b.center, 2.0 * mouth_radius + 0.001)
}

pub type Cups { pub readonly all: List<Cup> }
  claim every i, a in @all {
    every j, b in @all { i == j or are_apart(a, b) }
  }

// This is none if any two of the cups would be too close together.
pub fn Cups.of(take all: List<Cup>) -> Cups? {
  for i, a in all {
    for j, b in all {
      if i != j and not are_apart(a, b) { return none }
    }
  }

  Cups { all }
}

// The position of the cup that catches a marble which comes down at `point`, if any does.
pub fn Cups.catching(self, point: Vec) -> Size? {
  require is_within(point, 1000.0)

  // It's the cup that's under the marble, and no other cup is under it too.
  claim every i, cup in @all { cup.is_under(point) == (result == i) }
  claim if result is some(i) { i < @all.size }

  // Two cups that are apart can't both be under one point.
  prove every a in @all {
    every b in @all {
      not (are_apart(a, b) and a.is_under(point) and b.is_under(point))
    }
  }

  @all.find_where(cup => cup.is_under(point))
}
