// What the pointer is doing on the canvas.
import ../picture/camera { Camera }
import ../picture/chute_press
import ../picture/pottery
import ../rules/falling { cup_rim_height }
import ../rules/gesture
import ../rules/plane { Bearing, Vec, origin, vec }
import ../rules/ramp { Ramp }
import ../rules/wheel
import ./chosen_cup
import ./demo
import ./dialogs
import ./game
import ./sponge

// What a press would take.
pub type Part = knob | body | clay | sponge | cup(number: Size)

// What's held. `offset` is from the pointer to the part, so that the part doesn't jump to it.
// `before` and `place` are what's put back if the browser interrupts the drag.
type Grip =
  | knob(offset: Vec, before: Ramp)
  | body(offset: Vec, before: Ramp)
  | sponge(before: Ramp)
  | cup(number: Size, place: Bearing, taken_at: Vec)

// Any other finger is ignored until this one lifts.
data Drag { pointer_id: Int, grip: Grip }

var drag: Drag? = none
pub var hovered: Part? = none

pub live is_holding = @drag is not none

// Where the pointer is on the canvas, with the camera that the canvas is drawn by.
data Pointer { lens: Camera, pixel: Vec }

fn Pointer.new(event: PointerEvent) -> Pointer {
  Pointer { lens: Camera.fitting(event.width, event.height), pixel: vec(event.x, event.y) }
}

// The point of the room that it's over, on the level that a part is dragged about on.
fn Pointer.level_with(self, height: F64) -> Vec { @lens.position_at(@pixel, height: height) }

fn Pointer.on_clay(self) -> Vec { @level_with(0.0) }

fn part_at(pointer: Pointer) -> Part? {
  if demo.is_on { return none }
  if sponge.is_taken { return :sponge }
  is_on_clay = pointer.on_clay().length() <= wheel.radius
  if not is_on_clay and cup_at(pointer) is some(number) { return :cup(number) }
  match chute_press.part_at(pointer.lens, game.ramp, pointer.pixel) {
    some(:knob) => :knob
    some(:body) => :body
    none => if is_on_clay { :clay } else { none }
  }
}

// Over a cup, the ramp gets just what it covers, since on a phone its margin would hide the rest.
fn cup_at(pointer: Pointer) -> Size? {
  if not game.round.can_move_cups { return none }
  if chute_press.covers(pointer.lens, game.ramp, pointer.pixel) { return none }
  pottery.cup_at(pointer.lens, game.round.studio.cups, pointer.pixel)
}

fn grip_on(part: Part, pointer: Pointer) -> Grip {
  top = game.ramp.point(1.0)
  match part {
    :knob => :knob(top.position - pointer.level_with(top.height), game.ramp)
    :body => :body(game.ramp.spot() - pointer.on_clay(), game.ramp)

    // The ramp comes to a press on bare clay, and is carried from there.
    :clay => :body(origin, game.ramp)
    :sponge => :sponge(game.ramp)
    :cup(number) => {
      place = game.round.studio.cups.all[number].bearing
      :cup(number, place, pointer.level_with(cup_rim_height))
    }
  }
}

fn follow(grip: Grip, pointer: Pointer) {
  match grip {
    :knob(offset, before) => {
      // The knob rises with the speed, but is dragged on the level that it was taken at.
      top = pointer.level_with(before.point(1.0).height) + offset
      game.set_ramp(gesture.pulled_to(game.ramp, top))
    }
    :body(offset, _) => game.set_ramp(gesture.moved_to(game.ramp, pointer.on_clay() + offset))
    :sponge(_) => game.press_sponge(pointer.on_clay())
    :cup(number, place, taken_at) =>
      game.move_cup(number, gesture.slid(place, taken_at, pointer.level_with(cup_rim_height)))
  }
}

pub fn press(event: PointerEvent) {
  if @drag is not none or event.button != 0 { return }
  pointer = Pointer(event)
  part = part_at(pointer) else return
  grip = grip_on(part, pointer)
  @drag = Drag { pointer_id: event.id, grip }
  match part {
    :cup(number) => chosen_cup.choose(number)
    :clay | :sponge => follow(grip, pointer)
    :knob | :body => {}
  }
}

pub fn move(event: PointerEvent) {
  match @drag {
    some(held) => if held.pointer_id == event.id { follow(held.grip, Pointer(event)) }
    none => @hovered = part_at(Pointer(event))
  }
}

pub fn lift(event: PointerEvent) {
  if @drag?.pointer_id == event.id { let_go() }
}

// If the browser interrupts a drag, the cup or the ramp goes back to where it was.
pub fn cancel(event: PointerEvent) {
  held = @drag else return
  if held.pointer_id != event.id { return }
  match held.grip {
    :knob(_, before) | :body(_, before) | :sponge(before) => game.set_ramp(before)
    :cup(number, place, _) => game.move_cup(number, place)
  }

  let_go()
}

fn let_go() {
  @drag = none
  sponge.lift()
}

// A dialog can open in the middle of a drag, and so can a new round.
task end_interrupted_drag {
  restart on dialogs.open, game.round_number

  if @drag is not none { let_go() }
}
