// Whether a marble rolls or slips, which is up to the surface that it's on.
import ./clay { Surface }
import ./plane { Vec, is_within }
import ./wheel { tick }

pub const gravity = 9.81

// A push at the bottom of a solid ball both moves it and spins it. Of the slip that the push takes
// away, the moving accounts for this share. It's why a marble circles twice for every seven turns.
pub const moving_share = 2.0 / 7.0

pub type Contact = rolling | slipping

// What the surface does to a marble in one tick: `push` is the change in its velocity.
pub data Friction { contact: Contact, push: Vec }

// The most that a surface can change a marble's speed in one tick.
fn strongest_push(surface: Surface) -> F64 { surface.grip * gravity * tick }

// `slip` is the velocity at which the bottom of the marble is sliding over the surface.
pub fn friction(surface: Surface, slip: Vec) -> Friction {
  require is_within(slip, 1000.0)

  // It rolls exactly when the surface has the grip to stop it sliding.
  claim (result.contact == :rolling) == (slip.length() * moving_share <= strongest_push(surface))

  // A marble that's said to roll has no slip left.
  claim if result.contact == :rolling { is_within(slip + result.push / moving_share, 1e-9) }

  // No surface pushes harder than its grip allows, and one that's slipped on pushes just that hard.
  claim result.push.length_squared() <= strongest_push(surface) * strongest_push(surface) + 1e-9
  claim if result.contact == :slipping {
    result.push.length_squared() >= strongest_push(surface) * strongest_push(surface) - 1e-9
  }

  // Friction never makes a marble slide faster.
  claim result.push.dot(slip) <= 0.0

  speed = slip.length()
  if speed * moving_share <= strongest_push(surface) {
    Friction { contact: :rolling, push: slip * -moving_share }
  } else {
    Friction { contact: :slipping, push: slip * -(strongest_push(surface) / speed) }
  }
}

// Wet clay never holds a marble that firm clay would let slip.
pub proof fn wet_clay_is_slicker(slip: Vec) {
  require is_within(slip, 1000.0)

  claim if friction(:wet, slip).contact == :rolling { friction(:firm, slip).contact == :rolling }
}
