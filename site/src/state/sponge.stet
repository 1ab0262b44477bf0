// The wet sponge, which the player can take in free play. Its places are in the room.
import ../rules/plane { Vec }
import ./dialogs

pub var is_taken = false

// The game wets the clay here in every tick.
pub var held_at: Vec? = none

// Where its sliders point, while they're in use.
pub var aimed_at: Vec? = none

pub fn take_up() { @is_taken = true }

pub fn put_away() {
  @is_taken = false
  @held_at = none
  @aimed_at = none
}

pub fn aim(at: Vec?) { @aimed_at = at }

// A press also wets the clay at once, so controls call `game.press_sponge` in place of this.
pub fn hold(at: Vec) { @held_at = at }

pub fn lift() { @held_at = none }

// The round has to go on from Look back as it was, so that dialog alone leaves the sponge down.
task lift_for_dialog {
  restart on dialogs.open

  if dialogs.open is not none and not dialogs.is_looking_back { lift() }
}
