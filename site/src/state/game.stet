// The round that's being played, the player's moves in it, and the clock that moves it on.
import ../rules/ball { Tilt }
import ../rules/cups { Cups }
import ../rules/forecast { forecast }
import ../rules/goal
import ../rules/history { History }
import ../rules/lessons { Lesson }
import ../rules/marble { Marble, Shot }
import ../rules/plane { Bearing, Vec }
import ../rules/ramp { Ramp }
import ../rules/round { Happening }
import ../rules/setup { Setup }
import ../rules/wheel { tick, ticks_a_second, whole_rpm }
import ../words
import ./chosen_cup
import ./demo
import ./dialogs
import ./score
import ./sound
import ./sponge

// A hidden tab gets no frames, so a long gap between two counts as this many seconds.
const longest_frame = 0.25
const slow_pace = 0.35

pub var lesson = Lesson.first_circle
pub var is_slow = false

// The player's own round can only be changed by way of this, so no move goes unrecorded.
pub var played = History(Lesson.first_circle.start())
pub live round = if demo.is_on { demo.round } else { @played.round }

// This changes whenever the clay is wiped.
pub live round_number = demo.repeats + @starts
var starts = 0

var next_shot = Setup(lessons.first_ramp)
pub live ramp = @next_shot.ramp
pub live marked_rpm = @next_shot.marked_rpm

// A hint, or what became of the latest marble to end. Neither outlasts the next roll.
pub live news = words.news(@next_shot.news)

pub live is_free_play = @lesson == :free_play
pub live tally = @round.tally()
pub live can_roll = @round.can_release()
pub live can_look_back = @played.last_ended is not none
live guide_seconds = if demo.is_on { 0 } else { @lesson.guide_seconds }
pub live guide = forecast(@round.studio, @ramp, @guide_seconds * ticks_a_second)
pub live rpm = whole_rpm(@round.studio.wheel.rpm)

pub fn start(chosen: Lesson) {
  demo.stop()

  // Starting over keeps the ramp where the player had got it to, unless a hint had a part in that.
  @next_shot = Setup(if chosen != @lesson or score.had_hint { lessons.first_ramp } else { @ramp })
  if chosen != @lesson { chosen_cup.choose(0) }
  @played = History(if chosen == @lesson { chosen.start_over(@round) } else { chosen.start() })
  @lesson = chosen
  @starts += 1
  sponge.put_away()
  score.reset()
  dialogs.reset()
}

pub fn set_up(shot: Shot) { @next_shot.set_for(shot) }

pub fn give_hint() {
  cup = goal.first_empty_cup(@round) else return
  @next_shot.take_hint(@lesson, cup)
  score.count_hint(@lesson)
}

pub fn kick() {
  @played.play(:kick)
  sound.kick()
}

pub fn brake() { @played.play(:brake) }

pub fn toggle_slow_motion() { @is_slow = not @is_slow }

pub fn reverse() { @played.play(:reverse) }

pub fn set_tilt(tilt: Tilt) { @played.play(:set_tilt(tilt)) }

pub fn press_sponge(at: Vec) {
  sponge.hold(at)
  @played.play(:wet(at))
}

pub fn set_ramp(setting: Ramp) { @next_shot.set_ramp(setting) }

pub fn move_cup(cup: Size, wanted: Bearing) { @played.play(:move_cup(cup, wanted)) }

pub fn roll() {
  if not @can_roll { return }
  @played.play(:release(@ramp))
  @next_shot.clear_news()
}

pub fn look_back() {
  if @played.last_ended is some(number) { dialogs.show(:look_back(number)) }
}

task keep_time {
  run while dialogs.open is none and not demo.is_still

  await tick_forever(() => if demo.is_on { demo.advance() } else { advance() })
}

// Calls `on_tick` at the game's pace, however often the frames come.
pub fn tick_forever(on_tick: fn()) {
  var last_frame = await Window.next_frame(), seconds_owed = 0.0
  loop {
    now = await Window.next_frame()
    seconds_owed += min((now - last_frame) / 1000.0, longest_frame)
      * (if @is_slow { slow_pace } else { 1.0 })
    last_frame = now
    while seconds_owed >= tick {
      seconds_owed -= tick
      on_tick()
    }
  }
}

fn advance() {
  for happening in @played.advance(sponge.held_at) { notice(happening) }
}

fn notice(happening: Happening) {
  match happening {
    :landed => sound.landing()
    :collided => sound.collision()
    :ended(number) => {
      announce(@round.marbles[number], @round.studio.cups)
      score.settle(@lesson, @round)
    }
  }
}

fn announce(rolled: Marble, standing: Cups) {
  @next_shot.report(words.report(rolled, standing))
  if rolled.stage is :in_cup(cup) {
    sound.cup(cup, goal.is_good(rolled, standing))
  } else {
    sound.floor()
  }
}
