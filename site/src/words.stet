// The news, the tally and Look back's account of a roll. What the coach says is in
// state/coach.stet.
import ./picture/colors { glaze_of }
import ./rules/cups { Cups }
import ./rules/goal
import ./rules/marble { Marble, Studio }
import ./rules/miss { Miss }
import ./rules/round { Round, Tally }
import ./rules/setup { News }
import ./rules/wheel { ticks_a_second }

pub fn loops(count: Int) -> Text {
  if count == 0 { "no loops" } else { count.with_noun("loop", "loops") }
}

pub fn cup_name(number: Size) -> Text { "{glaze_of(number).label} cup" }

pub fn news(latest: News) -> Text {
  match latest {
    :nothing => ""
    :hint(_, cup) => "The ramp is set for the {cup_name(cup)}. Kick past the gold mark, and roll as the wheel slows to it."
    :report(text) => text
  }
}

pub fn report(rolled: Marble, standing: Cups) -> Text {
  name = "Marble {rolled.number + 1}"
  made = "{name} made {loops(rolled.winding.loops())}"
  match rolled.stage {
    :in_cup(cup) if goal.is_good(rolled, standing) => "{made} and landed in the {cup_name(cup)}."
    :in_cup(cup) => "{made}, but the {cup_name(cup)} asks for {standing.all[cup].loops}."
    :on_floor if rolled.was_flicked() =>
      "{name} stayed for 30 seconds, so it was flicked to the floor."
    :on_floor => "{made} and fell on the floor."
    :on_ramp | :on_wheel | :in_air(_) => "{name} is rolling."
  }
}

// The news of a marble and how far it missed by, from the round in the tick when it ended.
pub fn review(at_end: Round, number: Size) -> Text {
  var line = report(at_end.marbles[number], at_end.studio.cups)
  missed = Miss.of(at_end, number) else return line
  way = if missed.clockwise < 0 { "counterclockwise" } else { "clockwise" }
  line.add(" It came down {missed.clockwise.abs()}° {way} of the {cup_name(missed.cup)}.")
  if missed.loops_short > 0 { line.add(" It was {loops(missed.loops_short)} short.") }
  line
}

// A marble's time since its release, the wheel's speed, its loops and what it's doing.
pub fn readout(then: Round, number: Size) -> Text {
  rolled = then.marbles[number]
  rpm = wheel.whole_rpm(then.studio.wheel.rpm)
  "{seconds(rolled.age)} · {rpm} rpm · {loops(rolled.winding.loops())} · {doing(rolled, then.studio)}"
}

pub fn seconds(ticks: Int) -> Text { "{(F64(ticks) / F64(ticks_a_second)).to_fixed(2)} s" }

fn doing(rolled: Marble, studio: Studio) -> Text {
  match rolled.stage {
    :on_ramp => "on the ramp"
    :on_wheel => {
      surface = studio.clay.surface_at(studio.wheel.turn().to_clay(rolled.ball.position))
      "{rolled.contact(studio).name} on {surface.name} clay"
    }
    :in_air(_) => "in the air"
    :in_cup(cup) => "in the {cup_name(cup)}"
    :on_floor => "on the floor"
  }
}

pub fn tally(counts: Tally) -> Text {
  parts = [
    (counts.rolling, "rolling"),
    (counts.in_cups, if counts.in_cups == 1 { "in a cup" } else { "in cups" }),
    (counts.on_floor, "on the floor"),
  ]
  var line = "{counts.in_hand} in hand"
  for (count, place) in parts {
    if count > 0 { line.add(" · {count} {place}") }
  }

  line
}
