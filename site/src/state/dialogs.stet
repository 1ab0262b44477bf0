// Which dialog is open, if any is. The wheel waits meanwhile.
import ../rules/lessons { Lesson }

// Look back opens on the marble with this number.
pub type Dialog = plate(is_asked_for: Bool) | help | look_back(number: Size) | leave(chosen: Lesson)

pub var open: Dialog? = none
pub live is_looking_back = @open is some(:look_back(_))

pub fn show(wanted: Dialog) { @open = wanted }

// The last marble gets a moment to come to rest.
pub action show_plate_soon() {
  restart if running

  await sleep(1200ms)
  await until @open is none
  @open = :plate(is_asked_for: false)
}

// A plate that the player has fired stands in for one that was due.
pub fn close() {
  if @open is some(:plate(_)) { show_plate_soon.stop() }
  @open = none
}

// A new round has no dialog, and no plate is due.
pub fn reset() {
  show_plate_soon.stop()
  @open = none
}
