// A shot that was rolled, tried again with another speed of the wheel or with its ramp swung round.
import ./cups { Cups }
import ./forecast { forecast }
import ./marble { Marble, Shot, Studio }
import ./ramp { Ramp }
import ./round { Round }
import ./wheel { whole_rpm }

pub type Rpm = Int where 0 <= it <= 100

// In degrees clockwise round the axis.
pub type Swing = Int where -180 <= it <= 180

// `start` is as it was at the release of the shot that was `rolled`, apart from its cups.
pub data WhatIf { start: Studio, rolled: Shot, rpm: Rpm, turn: Swing = 0 }

// The cups are the ones that are `standing` now, since those are what a mended shot would meet.
pub fn WhatIf.as_rolled(at_release: Round, number: Size, standing: Cups) -> WhatIf {
  rolled = at_release.marbles[number].shot
  WhatIf {
    start: Studio { ..at_release.studio, cups: standing },
    rolled,
    rpm: whole_rpm(rolled.rpm),
  }
}

// The real speed was seldom a whole number. The nearest one stands for it, so that the line can lie
// on the real path.
pub fn WhatIf.shot(self) -> Shot {
  from = @rolled.ramp
  Shot {
    ramp: Ramp {
      ..from,
      around: (from.around + @turn).floor_mod(360),
      aim: (from.aim + @turn).floor_mod(360),
    },
    rpm: if @rpm == whole_rpm(@rolled.rpm) { @rolled.rpm } else { F64(@rpm) },
  }
}

// The marble at its end, alone on a wheel that coasts.
pub fn WhatIf.line(self) -> Marble {
  // The line is never cut short.
  claim result.stage.is_end()

  tried = @shot()
  imagined = Studio { ..@start, wheel: @start.wheel.coasting_at(tried.rpm) }
  forecast(imagined, tried.ramp, marble.patience_ticks)
}
