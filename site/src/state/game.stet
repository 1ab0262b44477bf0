// The round that's being played, and the clock that moves it on.
import ../rules/forecast { forecast }
import ../rules/lessons { Lesson }
import ../rules/marble { Shot }
import ../rules/ramp { Ramp }
import ../rules/round { Happening }
import ../rules/wheel { tick, ticks_a_second }
import ../words

// A hidden tab gets no frames, so a long gap between two counts as this many seconds.
const longest_frame = 0.25

pub var lesson = Lesson.first_circle
pub var round = Lesson.first_circle.start()

// This changes whenever the clay is wiped.
pub var round_number = 0
pub var ramp = lessons.first_ramp
pub var marked_rpm: Int? = none

// What became of the latest marble to end.
pub var news = ""

pub live tally = @round.tally()
pub live can_roll = @round.can_release()
pub live guide = forecast(@round.studio, @ramp, @lesson.guide_seconds * ticks_a_second)
pub live rpm = whole_rpm(@round.studio.wheel.rpm)

pub fn start(chosen: Lesson) {
  // Starting over keeps the ramp where the player had got it to.
  if chosen != @lesson { @ramp = lessons.first_ramp }
  @lesson = chosen
  @round = chosen.start()
  @round_number += 1
  @news = ""
  @marked_rpm = none
}

// Puts the ramp as it was for a shot, and marks that shot's speed on the gauge.
pub fn set_up(shot: Shot) {
  @ramp = shot.ramp
  @marked_rpm = whole_rpm(shot.rpm)
}

fn whole_rpm(exact: F64) -> Int { exact.round().to_int_clamped(0, 100) }

pub fn kick() { @round.kick() }

pub fn brake() { @round.brake() }

pub fn set_ramp(setting: Ramp) { @ramp = setting }

pub fn roll() { @round.release(@ramp) }

task keep_time {
  var last_frame = await Window.next_frame(), seconds_owed = 0.0
  loop {
    now = await Window.next_frame()
    seconds_owed += min((now - last_frame) / 1000.0, longest_frame)
    last_frame = now
    while seconds_owed >= tick {
      seconds_owed -= tick
      for happening in @round.advance() { notice(happening) }
    }
  }
}

fn notice(happening: Happening) {
  if happening is :ended(number) {
    @news = words.report(@round.marbles[number], @round.studio.cups)
  }
}
