// The lessons, each of which sets out the cups, the clay and the tilt.
import math { tau }
import ./ball { Tilt }
import ./clay { Clay, Smear }
import ./cups { Cup, Cups }
import ./marble { Shot, Studio }
import ./ramp { Ramp }
import ./round { Round }
import ./wheel { Spin, Wheel }

// `guide_seconds` is how much of a marble's path is shown ahead of time.
pub table Lesson | title: Str           | guide_seconds: Int {
  first_circle   | "First circle"       | 30
  quarter_turn   | "A quarter turn"     | 30
  by_eye         | "By eye"             | 3
  long_way       | "The long way round" | 6
  off_level      | "Off the level"      | 6
  wet_ring       | "Wet clay"           | 4
  left_foot      | "The other foot"     | 2
  masterpiece    | "Masterpiece"        | 3
  free_play      | "Free play"          | 30
}

pub table advice(lesson: Lesson) -> Str {
  :first_circle => "Kick the wheel, and watch the dotted line curl. Roll a marble when the line ends in the cup."
  :quarter_turn => "A marble leaves about a quarter turn to the left of where the ramp points. Drag the ramp to move it, and its gold knob to aim."
  :by_eye       => "The line now shows only three seconds. Loops widen as the wheel slows, so see which side of the rim they’ll reach first."
  :long_way     => "These cups want many loops. Use a fast wheel, and start with a small circle that has room to grow."
  :off_level    => "The wheel leans a little toward you. The loops don’t slide downhill, though. They creep sideways, across the slope."
  :wet_ring     => "A marble can’t grip wet clay. It slides nearly straight across, and picks up a different circle on the far side."
  :left_foot    => "This wheel spins clockwise, so everything that you’ve learned is in a mirror."
  :masterpiece  => "A lean, two smears, four cups and hardly any line. You can still kick and brake while a marble rolls."
  :free_play    => "There’s nothing to win here. Move the cups, wet the clay, tilt the wheel, roll several marbles at once, and fire the pattern into a plate."
}

// A cup, with one shot that's known to fill it.
data Target { cup: Cup, hint: Shot }

fn target(cup: Cup, from: Ramp, rpm: F64) -> Target {
  Target { cup, hint: Shot { ramp: from, rpm } }
}

fn Lesson.targets(self) -> List<Target> {
  match self {
    :first_circle => [target(Cup(200, 1), first_ramp, 60.0)]
    :quarter_turn => [
      target(Cup(290, 1), Ramp { around: 315, reach: 200, aim: 355, speed: 22 }, 79.0),
      target(Cup(60, 1), Ramp { around: 125, reach: 200, aim: 120, speed: 15 }, 81.0),
      target(Cup(150, 2), Ramp { around: 175, reach: 200, aim: 225, speed: 28 }, 78.0),
    ]
    :by_eye => [
      target(Cup(320, 1), Ramp { around: 5, reach: 200, aim: 30, speed: 19 }, 69.0),
      target(Cup(110, 2), Ramp { around: 135, reach: 200, aim: 175, speed: 22 }, 79.0),
    ]
    :long_way => [
      target(Cup(250, 3), Ramp { around: 260, reach: 200, aim: 320, speed: 29 }, 82.0),
      target(Cup(40, 4), Ramp { around: 40, reach: 200, aim: 115, speed: 31 }, 80.0),
    ]
    :off_level => [
      target(Cup(100, 3), Ramp { around: 155, reach: 50, aim: 225, speed: 10 }, 70.0),
      target(Cup(30, 2), Ramp { around: 30, reach: 170, aim: 65, speed: 31 }, 84.0),
      target(Cup(165, 1), Ramp { around: 155, reach: 200, aim: 310, speed: 9 }, 62.0),
    ]
    :wet_ring => [
      target(Cup(300, 1), Ramp { around: 335, reach: 80, aim: 325, speed: 18 }, 69.0),
      target(Cup(130, 2), Ramp { around: 130, reach: 200, aim: 200, speed: 31 }, 58.0),
    ]
    :left_foot => [
      target(Cup(20, 1), Ramp { around: 340, reach: 200, aim: 315, speed: 18 }, 64.0),
      target(Cup(140, 2), Ramp { around: 115, reach: 200, aim: 90, speed: 16 }, 81.0),
      target(Cup(260, 3), Ramp { around: 255, reach: 200, aim: 195, speed: 27 }, 78.0),
    ]
    :masterpiece => [
      target(Cup(45, 3), Ramp { around: 130, reach: 170, aim: 215, speed: 10 }, 83.0),
      target(Cup(135, 1), Ramp { around: 0, reach: 180, aim: 50, speed: 6 }, 59.0),
      target(Cup(225, 1), Ramp { around: 65, reach: 50, aim: 195, speed: 29 }, 72.0),
      target(Cup(315, 2), Ramp { around: 145, reach: 150, aim: 325, speed: 8 }, 79.0),
    ]
    :free_play => []
  }
}

fn Lesson.cups(self) -> List<Cup> {
  if self == :free_play {
    List.filled_by(6, i => Cup(30 + 60 * i, 0))
  } else {
    @targets().map(it => it.cup)
  }
}

fn Lesson.tilt(self) -> Tilt {
  match self {
    :off_level => Tilt { tenths: 2, downhill: 180 }
    :masterpiece => Tilt { tenths: 1, downhill: 90 }
    else => Tilt {}
  }
}

fn Lesson.smears(self) -> List<Smear> {
  match self {
    :wet_ring => [Smear { radius: 0.17, from: 0.0, sweep: tau }]
    :masterpiece => [
      Smear { radius: 0.07, from: 0.5, sweep: 2.4 },
      Smear { radius: 0.25, from: 0.0, sweep: tau },
    ]
    else => []
  }
}

// Where the ramp is when a lesson begins.
pub const first_ramp = Ramp { around: 90, reach: 120, aim: 270, speed: 19 }

// A lesson has this many more marbles than cups.
const spare_marbles = 6
const free_marbles = 12

pub fn Lesson.start(self) -> Round {
  // A lesson's cups are fixed.
  claim result.can_move_cups == (self == :free_play)

  standing = Cups.of(@cups()) else panic("the lesson's cups overlap")
  spin: Spin = if self == :left_foot { :clockwise } else { :counterclockwise }
  studio = Studio {
    wheel: Wheel(spin: spin),
    clay: Clay { smears: @smears() },
    tilt: @tilt(),
    cups: standing,
  }

  if self == :free_play { return Round(studio, free_marbles, can_move_cups: true) }
  Round(studio, standing.all.size + spare_marbles)
}

// A fresh round, with any cups that can be moved left where they were in the last.
pub fn Lesson.start_over(self, last: Round) -> Round {
  claim result.can_move_cups == (self == :free_play)
  claim identical(
    result.studio.cups,
    if self == :free_play { last.studio.cups } else { @start().studio.cups },
  )

  fresh = @start()
  if not fresh.can_move_cups { return fresh }
  Round(Studio { ..fresh.studio, cups: last.studio.cups }, fresh.supply, can_move_cups: true)
}

pub fn Lesson.hint(self, cup: Size) -> Shot { @targets()[cup].hint }

pub fn Lesson.next(self) -> Lesson? { Lesson.all.get(Int(self) + 1) }
