// The row of lessons. None is locked.
import widgets/tabs
import ../rules/lessons { Lesson }
import ../state/game
import ../state/record
import ./stars { Stars }

pub view LessonTabs() {
  <tabs.Tabs
    id="lessons"
    aria-label="Lessons"
    items={Lesson.all}
    selected={game.lesson}
    on.select={game.choose(value)}
  >
    view label(lesson) {
      if lesson == :free_play {
        <span class="name">{lesson.title}</span>
      } else {
        <span class="name" data-tip={lesson.title}>
          "{Int(lesson) + 1}"
          <small><Stars count={record.stars(lesson)}/></small>
        </span>
      }
    }
  </tabs.Tabs>
}
