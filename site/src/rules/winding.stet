// Counts loops. A marble makes one each time its heading, seen from the room, goes right round.
import math { pi, tau }
import ./friction { Contact }
import ./plane { Vec, angle_between }

// `heading` is that of the latest step, once the marble has gripped.
pub type Winding { radians: F64 = 0.0, has_gripped: Bool = false, heading: Vec? = none }

pub fn Winding.new() -> Winding { Winding {} }

// Takes in the heading of one step of a marble's path, and the contact at its end. Each step is
// compared with the one before, so a turn counts whatever caused it.
pub fn Winding.follow(edit self, heading: Vec, contact: Contact) {
  if @heading is some(before) { @radians += turn_between(before, heading) }

  // The skid on landing swings a marble's heading almost on the spot, so that doesn't count.
  if @has_gripped { @heading = heading }
  if contact == :rolling { @has_gripped = true }
}

// A marble that goes straight back the way it came has turned neither left nor right.
fn turn_between(from: Vec, to: Vec) -> F64 {
  angle = angle_between(from, to)
  if angle.abs() > pi - 1e-6 { 0.0 } else { angle }
}

pub fn Winding.loops(self) -> Size { (@radians.abs() / tau).floor().to_int_clamped(0, 1000) }
