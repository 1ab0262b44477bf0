// What the pointer is doing on the canvas.
import ../picture/camera { Camera }
import ../picture/chute
import ../picture/pottery
import ../rules/falling { cup_rim_height }
import ../rules/gesture
import ../rules/plane { Bearing, Vec, vec }
import ../rules/ramp { Ramp }
import ../rules/wheel
import ./chosen_cup
import ./demo
import ./dialogs
import ./game
import ./sponge

pub type Part = knob | body | clay | sponge | cup

// Where a cup stood when it was taken hold of, and where the pointer was.
data HeldCup { number: Size, place: Bearing, taken_at: Vec }

// `offset` is from the pointer to the part that's held, so that the part doesn't jump to it.
// `height` is the level that the part is dragged about on.
data Grip { pointer: Int, part: Part, offset: Vec, height: F64, before: Ramp, cup: HeldCup? }

var grip: Grip? = none
pub var hovered: Part? = none

pub live is_holding = @grip is not none

fn position_of(event: PointerEvent, height: F64) -> Vec {
  Camera.fitting(event.width, event.height).position_at(vec(event.x, event.y), height: height)
}

fn is_on_clay(event: PointerEvent) -> Bool { position_of(event, 0.0).length() <= wheel.radius }

// Over a cup, the ramp gets just what it covers, since on a phone its margin would hide the rest.
fn cup_at(event: PointerEvent) -> HeldCup? {
  if not game.round.can_move_cups or sponge.is_taken or is_on_clay(event) { return none }
  lens = Camera.fitting(event.width, event.height)
  pixel = vec(event.x, event.y)
  if chute.covers(lens, game.ramp, pixel) { return none }
  standing = game.round.studio.cups
  number = try pottery.cup_at(lens, standing, pixel)
  HeldCup {
    number,
    place: standing.all[number].bearing,
    taken_at: position_of(event, cup_rim_height),
  }
}

fn part_at(event: PointerEvent) -> Part? {
  if demo.is_on { return none }
  if sponge.is_taken { return :sponge }
  if cup_at(event) is not none { return :cup }
  lens = Camera.fitting(event.width, event.height)
  match chute.part_at(lens, game.ramp, vec(event.x, event.y)) {
    some(:knob) => :knob
    some(:body) => :body
    none => if is_on_clay(event) { :clay } else { none }
  }
}

pub fn press(event: PointerEvent) {
  if @grip is not none or event.button != 0 { return }
  part = part_at(event) else return
  top = game.ramp.point(1.0)
  (held, height) = match part {
    :knob => (top.position, top.height)
    :body => (game.ramp.spot(), 0.0)
    :clay | :sponge => (position_of(event, 0.0), 0.0)
    :cup => (position_of(event, cup_rim_height), cup_rim_height)
  }

  offset = held - position_of(event, height)
  @grip = Grip { pointer: event.id, part, offset, height, before: game.ramp, cup: cup_at(event) }
  if @grip?.cup is some(cup) { chosen_cup.choose(cup.number) }
  if part is :clay | :sponge { move(event) }
}

pub fn move(event: PointerEvent) {
  held = @grip else {
    @hovered = part_at(event)
    return
  }

  if event.id != held.pointer { return }
  point = position_of(event, held.height) + held.offset
  match held.part {
    :knob => game.set_ramp(gesture.pulled_to(game.ramp, point))
    :body | :clay => game.set_ramp(gesture.moved_to(game.ramp, point))
    :sponge => game.press_sponge(point)
    :cup => if held.cup is some(cup) {
      game.move_cup(cup.number, gesture.slid(cup.place, cup.taken_at, point))
    }
  }
}

pub fn lift(event: PointerEvent) {
  if @grip?.pointer == event.id { let_go() }
}

fn let_go() {
  @grip = none
  sponge.lift()
}

// A dialog can open in the middle of a drag, and so can a new round.
task end_interrupted_drag {
  restart on dialogs.open, game.round_number

  if @grip is not none { let_go() }
}

// If the browser interrupts a drag, the cup or the ramp goes back to where it was.
pub fn cancel(event: PointerEvent) {
  if @grip is some(held) and held.pointer == event.id {
    if held.cup is some(cup) {
      game.move_cup(cup.number, cup.place)
    } else {
      game.set_ramp(held.before)
    }
  }

  lift(event)
}
