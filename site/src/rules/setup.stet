// How the next shot is set up, with the news, since that may speak of it.
import ./lessons { Lesson }
import ./marble { Shot }
import ./ramp { Ramp }
import ./wheel { whole_rpm }

// A report says what became of the latest marble to end.
pub type News = nothing | hint(lesson: Lesson, cup: Size) | report(Text)

pub type Setup {
  pub readonly ramp: Ramp,
  pub readonly marked_rpm: Int? = none,
  pub readonly news: News = :nothing,
}
  // While the news says that the ramp is set for a cup, the ramp and the gold mark are that hint's.
  claim if @news is :hint(lesson, cup) { is_set_for(@ramp, @marked_rpm, lesson.hint(cup)) }

spec fn is_set_for(setting: Ramp, marked_rpm: Int?, shot: Shot) -> Bool {
  setting == shot.ramp and marked_rpm == whole_rpm(shot.rpm)
}

pub fn Setup.new(setting: Ramp) -> Setup { Setup { ramp: setting } }

pub fn Setup.set_ramp(edit self, setting: Ramp) { @change(setting, @marked_rpm) }

// Puts the ramp as it was for a shot, and marks that shot's speed on the gauge.
pub fn Setup.set_for(edit self, shot: Shot) { @change(shot.ramp, whole_rpm(shot.rpm)) }

fn Setup.change(edit self, setting: Ramp, marked_rpm: Int?) {
  claim @ramp == setting and @marked_rpm == marked_rpm

  // A marble's news stays, and so does a hint that's still true.
  claim if old @news is not :hint(_, _)
      or (setting == old @ramp and marked_rpm == old @marked_rpm) {
    @news == old @news
  }

  @ramp = setting
  @marked_rpm = marked_rpm
}

pub fn Setup.take_hint(edit self, lesson: Lesson, cup: Size) {
  claim @news == :hint(lesson, cup)

  @set_for(lesson.hint(cup))
  @news = :hint(lesson, cup)
}

pub fn Setup.report(edit self, text: Str) { @news = :report(text) }

pub fn Setup.clear_news(edit self) { @news = :nothing }
