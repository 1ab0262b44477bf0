// The two lines over the room: what the next marble would do, and what the last one did.
import ../coach
import ../state/game
import ../state/sponge

pub view Captions() {
  <div class="captions">
    <p id="coach" class.is-good={coach.is_good_moment(game.round, game.guide, sponge.is_taken)}>
      {coach.advice(game.round, game.guide, sponge.is_taken)}
    </p>
    <p id="news" role="status">{game.news}</p>
  </div>
}
