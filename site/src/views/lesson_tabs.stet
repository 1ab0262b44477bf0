// The row of lessons. None is locked.
import widgets/tabs
import ../rules/lessons { Lesson }
import ../state/dialogs
import ../state/game
import ../state/record
import ../state/score
import ./stars { Stars }

// A tab is easily chosen by mistake, so this asks before it wipes an unfinished round.
fn choose(chosen: Lesson) {
  if chosen == game.lesson { return }
  if score.outcome == :open and not game.round.marbles.is_empty() {
    dialogs.show(:leave(chosen))
  } else {
    game.start(chosen)
  }
}

pub view LessonTabs() {
  <tabs.Tabs
    id="lessons"
    aria-label="Lessons"
    items={Lesson.all}
    selected={game.lesson}
    on.select={choose(value)}
  >
    view label(lesson) {
      if lesson == :free_play {
        <span class="name">{lesson.title}</span>
      } else {
        <span class="name" data-tip={lesson.title}>
          "{Int(lesson) + 1}"
          <small><Stars count={record.stars(lesson)}/></small>
        </span>
      }
    }
  </tabs.Tabs>
}
