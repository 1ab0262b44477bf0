// The wheel, which the player's foot speeds up or slows, and which otherwise coasts.
import math { tau }
import ./plane { Turn, Vec }

// Everything moves in steps of this length, so a roll goes the same way at any frame rate.
pub const ticks_a_second = 120
pub const tick = 1.0 / 120.0

pub const radius = 0.3
pub const top_rpm = 100.0

// A kick or a touch of the brake is spread over this many ticks.
const foot_ticks = 30
const kick_rpm = 24.0
const brake_rpm = 8.0

// Each second, the bearing takes a share of the speed and a little more, so the wheel does stop.
const coasting_share = 0.045
const coasting_rpm = 0.35

pub table Spin     | sign: F64 {
  counterclockwise | 1.0
  clockwise        | -1.0
}

pub type Foot = lifted | kicking(ticks_left: Int) | braking(ticks_left: Int)

pub type Wheel {
  pub readonly spin: Spin,
  pub readonly rpm: F64,

  // In radians, counterclockwise.
  pub readonly angle: F64 = 0.0,
  pub readonly foot: Foot = :lifted,
}

pub fn Wheel.new(spin: Spin = :counterclockwise, rpm: F64 = 0.0) -> Wheel { Wheel { spin, rpm } }

pub fn Wheel.coasting_at(self, rpm: F64) -> Wheel { Wheel { ..self, rpm, foot: :lifted } }

pub fn whole_rpm(exact: F64) -> Int { exact.round().to_int_clamped(0, 100) }

pub fn Wheel.turn(self) -> Turn { Turn(@angle) }

// In radians a second, counterclockwise.
pub fn Wheel.angular_speed(self) -> F64 { @spin.sign * @rpm * tau / 60.0 }

// The velocity of the clay that's passing through a point of the room.
pub fn Wheel.velocity_at(self, point: Vec) -> Vec { point.perpendicular() * @angular_speed() }

// Kicks that come quickly add up, so that none is lost, until they'd reach the top speed anyway.
pub fn Wheel.kick(edit self) {
  waiting = if @foot is :kicking(ticks_left) { ticks_left } else { 0 }
  @foot = :kicking(min(waiting, 3 * foot_ticks) + foot_ticks)
}

pub fn Wheel.brake(edit self) { @foot = :braking(foot_ticks) }

// Stops the wheel, so that the next kick turns it the other way.
pub fn Wheel.reverse(edit self) {
  @spin = if @spin == :clockwise { :counterclockwise } else { :clockwise }
  @rpm = 0.0
  @foot = :lifted
}

pub fn Wheel.advance(edit self) {
  coasting = (@rpm * coasting_share + coasting_rpm) * tick
  @rpm = (@rpm + @foot.rpm_a_tick() - coasting).clamp(0.0, top_rpm)
  @angle = (@angle + @angular_speed() * tick).floor_mod(tau)
  @foot = @foot.a_tick_later()
}

fn Foot.rpm_a_tick(self) -> F64 {
  match self {
    :lifted => 0.0
    :kicking(_) => kick_rpm / F64(foot_ticks)
    :braking(_) => -brake_rpm / F64(foot_ticks)
  }
}

fn Foot.a_tick_later(self) -> Foot {
  match self {
    :kicking(ticks_left) if ticks_left > 1 => :kicking(ticks_left - 1)
    :braking(ticks_left) if ticks_left > 1 => :braking(ticks_left - 1)
    else => :lifted
  }
}
