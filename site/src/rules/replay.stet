// A marble's recording, wound to any moment. A moment is a number of ticks since the release.
import ./history { Recording }
import ./marble { Marble }
import ./round { Round }

// The round is kept at moments this far apart, so that winding never repeats more ticks than this.
const ticks_apart = 120

pub type Replay {
  pub readonly number: Size,
  recording: Recording,
  kept: List<Round>,
  pub readonly at_end: Round,
  pub readonly moment: Size,
  pub readonly shown: Round,
}
  // However it has been wound, it shows the round as the recording has it at that moment.
  claim @moment <= @recording.steps.size and identical(@shown, @recording.at(@moment))
  claim identical(@at_end, @recording.at(@recording.steps.size))
  claim @kept.size == @recording.steps.size / ticks_apart + 1
  claim every i, earlier in @kept { identical(earlier, @recording.at(i * ticks_apart)) }
  claim every method {
    identical(@recording, old @recording) and @number == old @number
  }

// It begins at the end.
pub fn Replay.new(take recording: Recording, number: Size) -> Replay {
  claim identical(result.recording, recording) and result.number == number
  claim result.moment == recording.steps.size

  var shown = copy recording.start, kept = [shown].list()
  for i, step in recording.steps {
    history.repeat(edit shown, step)
    if (i + 1) % ticks_apart == 0 { kept.push(shown) }
  }

  Replay { number, moment: recording.steps.size, recording, kept, at_end: shown, shown }
}

pub fn Replay.length(self) -> Size { @recording.steps.size }

pub fn Replay.is_at_end(self) -> Bool { @moment == @length() }

// The round at this moment, or at most a second earlier, with no winding.
pub fn Replay.kept_before(self, moment: Size) -> read Round { @kept[moment / ticks_apart] }

pub fn Replay.wind_to(edit self, moment: Size) {
  require moment <= @length()

  claim @moment == moment

  nearest = moment / ticks_apart
  if not (nearest * ticks_apart <= @moment <= moment) {
    @shown = @kept[nearest]
    @moment = nearest * ticks_apart
  }

  for step in @recording.steps[@moment..moment] { history.repeat(edit @shown, step) }
  @moment = moment
}
