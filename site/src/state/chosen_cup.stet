// The cup that Cup and Place show in free play. Taking hold of one on the canvas chooses it too.

pub var number: Size = 0

pub fn choose(cup: Size) { @number = cup }
