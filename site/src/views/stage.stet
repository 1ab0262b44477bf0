// The canvas that shows the room.
import ../state/demo
import ../state/hand
import ../state/sponge
import ./painter

pub view Stage() {
  <canvas
    id="room"
    role="img"
    aria-label="The wheel, seen from the room"
    class.is-played={not demo.is_on}
    class.can-grab={hand.hovered is some(:knob | :body | :cup(_))}
    class.can-point={hand.hovered == :clay}
    class.can-wet={sponge.is_taken}
    class.is-holding={hand.is_holding}
    on.pointerdown={hand.press(event)}
    on.pointermove={hand.move(event)}
    on.pointerup={hand.lift(event)}
    on.pointercancel={hand.cancel(event)}
    on.mount={await painter.paint_forever()}
  ></canvas>
}
