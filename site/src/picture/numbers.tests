// The numbers that are painted in the room are read back from its pixels.
import test_tabs { BrowserTab, TestColor, wait }
import ../helpers { pixel_of, room }
import ../rules/lessons { Lesson }
import ../rules/plane { Vec, toward, vec }
import ./readback { Twins }

with test_tabs

// The digits from 0 to 9, each stretched to fill five columns. A 1 has a foot in only some fonts,
// so it comes again at the end.
const shapes = [
  ".###. ####. ####. ####. ..##. ##### .###. ##### .###. .###. ..###",
  "##.## ..##. ...## ...## ..##. ##... ##... ...## ##.## ##.## #####",
  "##.## ..##. ...## ...## .###. ####. ####. ...#. ##.## ##.## ..###",
  "##.## ..##. ..##. .###. ##.#. ...## ##.## ..##. .###. ##.## ..###",
  "##.## ..##. .##.. ...## ##### ...## ##.## ..#.. ##.## .#### ..###",
  "##.## ..##. ##... ...## ##### ...## ##.## .##.. ##.## ...## ..###",
  ".###. ##### ##### ####. ...#. ####. .###. .##.. .###. .###. ..###",
]

fn is_chalk(color: TestColor) -> Bool { color.r > 225 and color.g > 220 and color.b > 205 }

// The digit that's most like the chalk round a pixel, or none if there's no chalk. `size` is the
// font's, in millimeters.
fn digit_at(tab: BrowserTab, middle: Vec, size: F64) -> Int? {
  step = (pixel_of(tab, vec(size / 1000.0, 0.0)).x - pixel_of(tab, vec(0.0, 0.0)).x) / 20.0
  var chalk = Set<(Int, Int)>(), left = 99, right = -99, top = 99, bottom = -99
  for y in -9..=7 {
    for x in -7..=7 {
      pixel = middle + vec(F64(x), F64(y)) * step
      if not is_chalk(tab.color_at(room, pixel.x, pixel.y)) { continue }
      _ = chalk.add((x, y))
      (left, right, top, bottom) = (min(left, x), max(right, x), min(top, y), max(bottom, y))
    }
  }

  if chalk.size == 0 { return none }
  var errors = List.filled(11, 0)
  for y in top..=bottom {
    for x in left..=right {
      row = shapes[(2 * (y - top) + 1) * 7 / (2 * (bottom - top + 1))]
      column = (2 * (x - left) + 1) * 5 / (2 * (right - left + 1))
      for shape, edit count in errors {
        if (row[6 * shape + column] == '#') != chalk.has((x, y)) { count += 1 }
      }
    }
  }

  best = try errors.find(try errors.min())
  if best == 10 { 1 } else { best }
}

// The number is a little above the middle of the mouth, and further out on the far side.
fn number_on_cup(tab: BrowserTab, bearing: Int) -> Int? {
  place = toward(bearing) * 0.358 + vec(0.0, max(0.0, toward(bearing).y) * 0.014 + 0.01)
  digit_at(tab, pixel_of(tab, place, height: -0.03), 32.0)
}

test "an empty cup is painted with the loops that it asks for" {
  set_time_limit(180s)
  tab = Twins(:quarter_turn).tab
  wait(500ms)
  expect [290, 60, 150].map(bearing => number_on_cup(tab, bearing)) == [1, 1, 2]

  helpers.choose_lesson(tab, 4)
  wait(500ms)
  expect [250, 40].map(bearing => number_on_cup(tab, bearing)) == [3, 4]
}

// The badge is up and to the right of the first marble.
fn number_on_badge(twins: Twins) -> Int? {
  place = twins.model.marbles[0].ball.position + vec(0.022, 0.023 / 0.8)
  digit_at(twins.tab, pixel_of(twins.tab, place, height: 0.0135), 19.0)
}

test "a rolling marble's badge shows the loops that it has made, from the first on" {
  set_time_limit(180s)
  var twins = Twins(:long_way)
  twins.tab.click("Hint")
  twins.ramp = Lesson.long_way.hint(0).ramp
  for _ in 0..4 { twins.kick() }
  twins.run(4)
  while helpers.rpm(twins.tab) > 82 { twins.run(1) }
  expect helpers.rpm(twins.tab) == 82
  twins.roll(copy twins.ramp)

  var badges = List<Int?>()
  for seconds in [1, 2, 2, 4] {
    twins.run(4 * seconds)
    badges.push(number_on_badge(twins))
  }

  // These are 1, 3, 5 and 9 seconds after its release.
  expect badges == [none, none, 1, 2]
  twins.run_to_the_end()
  expect helpers.cups(twins.tab) == ["Cobalt: filled", "Celadon: 4 loops"]
}
