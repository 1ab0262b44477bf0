// The canvas that shows the room.
import ../state/game
import ../state/hand
import ./painter

pub view Stage() {
  <canvas
    id="room"
    role="img"
    aria-label="The wheel, seen from the room"
    class.is-played={not game.is_demo}
    class.can-grab={hand.hovered is some(:knob | :body | :cup)}
    class.can-point={hand.hovered == :clay}
    class.can-wet={game.has_sponge}
    class.is-holding={hand.is_holding}
    on.pointerdown={hand.press(event)}
    on.pointermove={hand.move(event)}
    on.pointerup={hand.lift(event)}
    on.pointercancel={hand.cancel(event)}
    on.mount={await painter.paint_forever()}
  ></canvas>
}
