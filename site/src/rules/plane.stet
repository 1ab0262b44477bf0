// Points and directions as they're seen from above. Distances are in meters from the wheel's axis,
// with x to the player's right and y away from them.
import vectors

pub type Vec = vectors.Vec2<F64>

// A direction in whole degrees, as on a compass: 0 is away from the player and 90 is to the right.
pub type Bearing = Int where 0 <= it < 360

pub const origin = vec(0.0, 0.0)

pub fn vec(x: F64, y: F64) -> Vec { vectors.vec2(x, y) }

// The direction that's `angle` radians counterclockwise from the x axis.
pub fn at_angle(angle: F64) -> Vec { vec(angle.cos(), angle.sin()) }

pub fn angle_of(direction: Vec) -> F64 { direction.y.atan2(direction.x) }

// How far counterclockwise `to` is from `from`, by the shorter way round.
pub fn angle_between(from: Vec, to: Vec) -> F64 { from.cross(to).atan2(from.dot(to)) }

pub fn toward(bearing: Bearing) -> Vec { at_angle(F64(90 - bearing).to_radians()) }

pub fn bearing_of(direction: Vec) -> Bearing {
  direction.x.atan2(direction.y).to_degrees().round().to_int_clamped(-180, 180).floor_mod(360)
}

// Clockwise, or negative if the shorter way round is counterclockwise.
pub fn degrees_from(from: Bearing, to: Bearing) -> Int { (to - from + 179).floor_mod(360) - 179 }

pub spec fn degrees_apart(a: Bearing, b: Bearing) -> Int { min((a - b).abs(), 360 - (a - b).abs()) }

pub fn is_within(point: Vec, bound: F64) -> Bool {
  point.x.abs() <= bound and point.y.abs() <= bound
}

// How far the wheel has turned, which is all that tells a place on the clay from one in the room.
pub type Turn { cos: F64, sin: F64 }
  // It only turns things, and never stretches them.
  claim @cos.abs() <= 2.0 and @sin.abs() <= 2.0
  claim (@cos * @cos + @sin * @sin - 1.0).abs() <= 1e-12

pub fn Turn.new(angle: F64) -> Turn {
  (cos, sin) = (angle.cos(), angle.sin())

  // The prover knows nothing of sines, so their one property that's needed is checked here.
  is_unit = cos.abs() <= 2.0 and sin.abs() <= 2.0 and (cos * cos + sin * sin - 1.0).abs() <= 1e-12
  if not is_unit { panic("the wheel's angle isn't a number") }
  Turn { cos, sin }
}

pub fn Turn.to_room(self, on_clay: Vec) -> Vec {
  vec(on_clay.x * @cos - on_clay.y * @sin, on_clay.x * @sin + on_clay.y * @cos)
}

pub fn Turn.to_clay(self, in_room: Vec) -> Vec {
  vec(in_room.x * @cos + in_room.y * @sin, in_room.y * @cos - in_room.x * @sin)
}
