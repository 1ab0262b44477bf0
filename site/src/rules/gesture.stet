// What dragging and the keys do to the ramp and the cups.
import ./plane { Bearing, Vec, angle_between, bearing_of }
import ./ramp { Ramp }

// Puts the landing spot as near to `point` as the ramp can reach.
pub fn moved_to(setting: Ramp, point: Vec) -> Ramp {
  reach = (point.length() * 1000.0).round().to_int_clamped(0, ramp.longest_reach)
  Ramp { ..setting, around: bearing_of(point), reach }
}

// Swings the top of the ramp round to `point`. Pulling it further back makes a faster marble.
pub fn pulled_to(setting: Ramp, point: Vec) -> Ramp {
  run = setting.spot() - point
  Ramp { ..setting, aim: bearing_of(run), speed: ramp.speed_for_run(run.length()) }
}

// Swings the ramp clockwise by some degrees, and changes its speed, as the keys do.
pub fn nudged(setting: Ramp, degrees: Int = 0, faster: Int = 0) -> Ramp {
  speed = (setting.speed + faster).clamp(ramp.lowest_speed, ramp.highest_speed)
  Ramp { ..setting, aim: (setting.aim + degrees).floor_mod(360), speed }
}

// A place on the rim, once it has gone as far round the axis as a pointer that went between two
// points.
pub fn slid(place: Bearing, from: Vec, to: Vec) -> Bearing {
  degrees = angle_between(from, to).to_degrees().round().to_int_clamped(-180, 180)
  (place - degrees).floor_mod(360)
}
