// How the next shot is set up, with the news, since that may speak of it.
import ./lessons { Lesson }
import ./marble { Shot }
import ./ramp { Ramp }
import ./wheel { whole_rpm }

// A report says what became of the latest marble to end.
pub type News = nothing | hint(lesson: Lesson, cup: Size) | report(Text)

pub type Setup {
  pub readonly ramp: Ramp,
  pub readonly marked_rpm: Int? = none,
  pub readonly news: News = :nothing,
}
  // While the news says that the ramp is set for a cup, the ramp and the gold mark are that hint's.
  claim if @news is :hint(lesson, cup) { is_set_for(@ramp, @marked_rpm, lesson.hint(cup)) }

spec fn is_set_for(setting: Ramp, marked_rpm: Int?, shot: Shot) -> Bool {
  setting == shot.ramp and marked_rpm == whole_rpm(shot.rpm)
}

pub fn Setup.new(setting: Ramp) -> Setup { Setup { ramp: setting } }

// A marble's news stays, and so does a hint that's still true.
spec fn keeps_true_news(before: Setup, after: Setup) -> Bool {
  is_unchanged = after.ramp == before.ramp and after.marked_rpm == before.marked_rpm
  if before.news is not :hint(_, _) or is_unchanged { after.news == before.news }
}

pub fn Setup.set_ramp(edit self, setting: Ramp) {
  claim @ramp == setting and @marked_rpm == old @marked_rpm
  claim keeps_true_news(old self, self)

  @change(setting, @marked_rpm)
}

// Puts the ramp as it was for a shot, and marks that shot's speed on the gauge.
pub fn Setup.set_for(edit self, shot: Shot) {
  claim is_set_for(@ramp, @marked_rpm, shot)
  claim keeps_true_news(old self, self)

  @change(shot.ramp, whole_rpm(shot.rpm))
}

fn Setup.change(edit self, setting: Ramp, marked_rpm: Int?) {
  if @news is :hint(_, _) and (setting != @ramp or marked_rpm != @marked_rpm) { @news = :nothing }
  @ramp = setting
  @marked_rpm = marked_rpm
}

pub fn Setup.take_hint(edit self, lesson: Lesson, cup: Size) {
  claim @news == :hint(lesson, cup)

  @set_for(lesson.hint(cup))
  @news = :hint(lesson, cup)
}

pub fn Setup.report(edit self, text: Str) { @news = :report(text) }

pub fn Setup.clear_news(edit self) { @news = :nothing }
