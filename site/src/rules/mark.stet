// One moment of a marble's roll. The track on the clay and the path through the room are both
// drawn from the same list of these, so they can't tell different stories.
import ./friction { Contact }
import ./plane { Turn, Vec, is_within }

pub type Mark {
  pub readonly in_room: Vec,
  pub readonly on_clay: Vec,

  // How far the wheel had turned at that moment.
  pub readonly turn: Turn,
  pub readonly contact: Contact,
}
  // Put the wheel back as it was, and the mark on the clay is under the marble, to a nanometer.
  claim is_within(@turn.to_room(@on_clay) - @in_room, 1e-9)

pub fn Mark.new(in_room: Vec, turn: Turn, contact: Contact) -> Mark {
  require is_within(in_room, 1.0)

  claim result.in_room == in_room and result.turn == turn and result.contact == contact

  Mark { in_room, on_clay: turn.to_clay(in_room), turn, contact }
}
