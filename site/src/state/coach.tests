import ../rules/history { History }
import ../rules/lessons { first_ramp }
import ../rules/playable { Playable, coasting }
import ../rules/what_if { WhatIf }

test "What if says how its line would end, for the cups as they're filled now" {
  var played = History(coasting(:long_way, 70.0))
  played.roll(first_ramp)
  trial = WhatIf.as_rolled(played.recordings[0].start, 0, played.round.studio.cups)
  mended = WhatIf { ..trial, rpm: 84, turn: 34 }
  expect [trial, WhatIf { ..trial, turn: 39 }, mended].map(it => what_if(played.round, it.line()))
    == [
      "This would make 2 loops, then hit the floor.",
      "This would reach the Cobalt cup, but with 2 loops.",
      "This would make 3 loops, then fill the Cobalt cup.",
    ]

  played.spin_to(84.0)
  played.roll(mended.shot().ramp)
  expect what_if(played.round, mended.line()) == "This would reach the Cobalt cup again."
}
