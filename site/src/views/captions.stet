// The two lines over the room: what the next marble would do, and what the last one did.
import ../state/coach
import ../state/game

pub view Captions() {
  <div class="captions">
    <p id="coach" class.is-good={coach.is_good_moment}>{coach.advice()}</p>
    <p id="news" role="status">{game.news}</p>
  </div>
}
