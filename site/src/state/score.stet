// Whether the round has been won or lost, and with how many stars.
import ../rules/goal { Stars }
import ../rules/lessons { Lesson }
import ../rules/round { Round }
import ./dialogs
import ./record

pub type Outcome = open | won(marbles: Int, stars: Stars) | lost

pub var outcome = Outcome.open
pub var had_hint = false

pub fn reset() {
  @outcome = :open
  @had_hint = false
}

// Free play has no hints. A win's stars are settled already, so this takes none of them away.
pub fn count_hint(lesson: Lesson) {
  if lesson != :free_play { @had_hint = true }
}

// This has to be called in the tick when a marble ends. A round is settled once, so spare marbles
// can still be rolled, but they don't change its outcome.
pub fn settle(lesson: Lesson, playing: Round) {
  if @outcome != :open or lesson == :free_play { return }
  match goal.verdict(playing) {
    :undecided => return
    :lost => @outcome = :lost
    :won(marbles) => {
      stars = goal.stars(marbles - playing.studio.cups.all.size, @had_hint)
      @outcome = :won(marbles, stars)
      record.add_win(lesson, stars)
    }
  }

  dialogs.show_plate_soon()
}
