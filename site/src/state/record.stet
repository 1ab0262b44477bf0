// What's kept in the browser between visits.
import storage
import ../rules/goal { Stars }
import ../rules/lessons { Lesson }
import ../rules/progress { Progress }

live saved = storage.slot("progress", Progress {})

pub fn stars(lesson: Lesson) -> Int { @saved.value.stars(lesson.name) }

pub fn add_win(lesson: Lesson, earned: Stars) {
  @saved.change(it => it.record(lesson.name, earned))
}

// The first lesson that hasn't been won, if there is one.
pub fn next_lesson() -> Lesson? {
  Lesson.all.first_where(lesson => lesson != :free_play and stars(lesson) == 0)
}
