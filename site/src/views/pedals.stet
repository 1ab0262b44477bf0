// The controls that are used while the wheel turns.
import icons { Icon }
import ../state/game

pub view Pedals() {
  <div class="pedals">
    <button on.click={game.brake()}>
      <Icon name={icons.chevrons_down}/>"Brake"<kbd aria-hidden="true">"B"</kbd>
    </button>
    <button on.click={game.kick()}>
      <Icon name={icons.footprints}/>"Kick"<kbd aria-hidden="true">"K"</kbd>
    </button>
    <Gauge/>
    <button class="primary" disabled={not game.can_roll} on.click={game.roll()}>
      <Icon name={icons.circle_dot}/>"Roll"<kbd aria-hidden="true">"R"</kbd>
    </button>
  </div>
}

view Gauge() {
  <div class="gauge">
    <p>
      <span><strong id="rpm">"{game.rpm}"</strong>" rpm"</span>
      if game.marked_rpm is some(marked) { <span id="marked">"Roll at {marked}"</span> }
    </p>
    <div class="scale" aria-hidden="true">
      <div class="level" style.width="{game.rpm}%"></div>
      if game.marked_rpm is some(marked) { <div class="mark" style.left="{marked}%"></div> }
    </div>
  </div>
}
