// Counts loops. A marble makes one each time its heading, seen from the room, goes right round.
import math { tau }
import ./friction { Contact }
import ./plane { Vec, angle_between }

pub type Winding { radians: F64 = 0.0, has_gripped: Bool = false }

pub fn Winding.new() -> Winding { Winding {} }

// The skid on landing swings a marble's heading almost on the spot, so that doesn't count.
pub fn Winding.follow(edit self, from: Vec, to: Vec, contact: Contact) {
  if @has_gripped { @radians += angle_between(from, to) }
  if contact == :rolling { @has_gripped = true }
}

pub fn Winding.loops(self) -> Size { (@radians.abs() / tau).floor().to_int_clamped(0, 1000) }
