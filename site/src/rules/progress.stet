// The most stars that each lesson has been won with.
import json { Json }
import ./goal { Stars }

// The keys are the lessons' names, so that lessons can be added or reordered.
pub data Progress { best: Map<Text, Stars> = Map() }
pub Progress is Json

pub fn Progress.stars(self, lesson: Str) -> Int { @best.get(lesson) else 0 }

pub fn Progress.record(edit self, lesson: Str, earned: Stars) {
  claim @stars(lesson) == max(old @stars(lesson), earned)

  // Playing one lesson never costs a star in any.
  claim every other, had in old @best { @stars(other) >= had }

  if earned > @stars(lesson) { @best[lesson] = earned }
}
