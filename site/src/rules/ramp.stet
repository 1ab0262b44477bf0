// The ramp, which hangs over the wheel with room for marbles to pass beneath it. Its settings are
// whole numbers, so that a shot can be set up again exactly.
import ./ball { Ball }
import ./plane { Bearing, Vec, toward }

pub const longest_reach = 200
pub const lowest_speed = 5
pub const highest_speed = 35

// In millimeters from the axis.
pub type Reach = Int where 0 <= it <= longest_reach

// In centimeters a second.
pub type Speed = Int where lowest_speed <= it <= highest_speed

// `around` and `reach` say where a marble lands. `aim` and `speed` say how it's rolling by then.
pub data Ramp { around: Bearing, reach: Reach, aim: Bearing, speed: Speed }

// A point of the ramp, with its height above the wheel.
pub data RampPoint { position: Vec, height: F64 }

// A marble hops the gap between the lip and its landing spot.
const gap = 0.016
const lip_height = 0.03

// A faster marble starts from higher up a longer ramp.
const shortest_length = 0.085
const length_by_speed = 0.003
const height_by_speed = 0.001

pub fn Ramp.spot(self) -> Vec { toward(@around) * (F64(@reach) / 1000.0) }

fn Ramp.length(self) -> F64 { shortest_length + length_by_speed * F64(@speed) }

// The speed of the ramp whose top is this far from its landing spot, or the nearest that there is.
pub fn speed_for_run(meters: F64) -> Speed {
  speed = (meters - gap - shortest_length) / length_by_speed
  speed.round().to_int_clamped(lowest_speed, highest_speed)
}

// `share` runs from 0 at the lip to 1 at the top.
pub fn Ramp.point(self, share: F64) -> RampPoint {
  RampPoint {
    position: @spot() - toward(@aim) * (gap + @length() * share),
    height: lip_height + (0.015 + height_by_speed * F64(@speed)) * share * share,
  }
}

// A marble that has to wait is held here, where others can pass beneath it.
pub fn Ramp.ball_at_lip(self) -> Ball {
  lip = @point(0.0)
  Ball { position: lip.position, height: lip.height }
}

// Where a marble is when it has had `time` of its run, from 0 at the top to 1 as it lands.
pub fn Ramp.ball_at(self, time: F64) -> Ball {
  to_go = (1.0 - time * time) * (gap + @length())
  height = if to_go < gap {
    lip_height * (to_go / gap).sqrt()
  } else {
    @point((to_go - gap) / @length()).height
  }

  velocity = toward(@aim) * (F64(@speed) / 100.0 * time)
  Ball { position: @spot() - toward(@aim) * to_go, velocity, spin: velocity, height }
}
