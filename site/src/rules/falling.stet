// How a marble moves once it has left the wheel. Heights are from the top of the wheel.
import ./ball { Ball }
import ./cups { Cup, Cups }
import ./plane { Vec, at_angle, origin, toward }
import ./wheel { tick }

pub const cup_rim_height = -0.03
pub const cup_bottom_height = -0.055
pub const floor_height = -0.095

// How long a marble takes to come down to the cups' rims, if it rolls off or if it's flicked off.
pub const drop_ticks = 24
pub const flick_ticks = 72

// This is far weaker than real gravity, so that the eye can follow a fall.
const gravity = 1.5

// Tipping over the edge pushes a marble outward at this speed, if it wasn't going faster.
const tipping_speed = 0.22

// A flicked marble comes down this far from the axis, which is well beyond the cups.
const flick_radius = 0.45

// A marble on the floor can't roll in under the wheel.
const stand_radius = 0.31

fn outward(position: Vec) -> Vec { position.normalize() else toward(180) }

pub fn tip_over_edge(edit marble: Ball) {
  out = outward(marble.position)
  marble.velocity += out * max(0.0, tipping_speed - marble.velocity.dot(out))
}

pub fn flick(edit marble: Ball) {
  seconds = F64(flick_ticks) * tick
  marble.velocity = (outward(marble.position) * flick_radius - marble.position) / seconds
  marble.rise = cup_rim_height / seconds + gravity * seconds / 2.0
}

pub fn fly(edit marble: Ball) {
  marble.position += marble.velocity * tick
  marble.height += (marble.rise - gravity * tick / 2.0) * tick
  marble.rise -= gravity * tick
}

// Each `number` has its own resting place, so that marbles in one cup don't hide each other.
pub fn settle_in_cup(edit marble: Ball, cup: Cup, number: Int) {
  rest = cup.center + at_angle(F64(number) * 2.4) * 0.018
  marble.velocity += ((rest - marble.position) * 160.0 - marble.velocity * 12.0) * tick
  bounce_on(edit marble, cup_bottom_height)
}

pub fn settle_on_floor(edit marble: Ball, standing: Cups) {
  marble.velocity -= marble.velocity * (4.5 * tick)
  bounce_on(edit marble, floor_height)
  bounce_off(edit marble, origin, stand_radius)
  for cup in standing.all {
    bounce_off(edit marble, cup.center, cups.mouth_radius + ball.radius)
  }
}

fn bounce_on(edit marble: Ball, height: F64) {
  fly(edit marble)
  if marble.height < height {
    marble.height = height
    marble.rise = if marble.rise < -0.1 { marble.rise * -0.4 } else { 0.0 }
  }
}

fn bounce_off(edit marble: Ball, center: Vec, distance: F64) {
  if (marble.position - center).length() >= distance { return }
  out = outward(marble.position - center)
  marble.position = center + out * distance
  marble.velocity -= out * min(0.0, marble.velocity.dot(out) * 1.4)
}
