import test_tabs { BrowserTab, TestColor, css, wait }
import ../helpers { color_in_room, is_blue, open_game, pixel_of, room }
import ../rules/lessons { Lesson, first_ramp }
import ../rules/plane { Vec, vec }
import ../rules/round { Round }

with test_tabs

const clay = css("#clay")

// Four kicks and a roll, with no time between them, which a page and a model can do exactly alike.
fn play_page() -> BrowserTab {
  tab = open_game()
  tab.set_frame_rate(4)
  for _ in 0..4 { tab.click("Kick") }
  tab.click("Roll")

  // This shot happens to win, and the wheel waits while the plate is shown.
  wait(20s)
  tab.click("Back to the wheel")
  wait(50s)
  tab
}

fn play_model() -> Round {
  var model = Lesson.first_circle.start()
  for _ in 0..4 { model.kick() }
  model.release(first_ramp)
  for _ in 0..65 * 120 { _ = model.advance() }
  model
}

// A track is about a pixel wide, so this looks at the four pixels round a point for its blue.
fn has_track(tab: BrowserTab, canvas: Str, pixel: Vec) -> Bool {
  [vec(-0.5, -0.5), vec(0.5, -0.5), vec(-0.5, 0.5), vec(0.5, 0.5)].any(nudge => {
    // A pixel is read at its middle, since its edge may be rounded into the one before.
    middle = (pixel + nudge).map(F64.floor) + 0.5
    tab.color_at(canvas, middle.x, middle.y).b > 130
  })
}

fn ride_pixel(tab: BrowserTab, on_clay: Vec) -> Vec {
  box = tab.bounding_box(clay)
  vec(box.width, box.height) / 2.0
    + vec(on_clay.x, -on_clay.y) * (min(box.width, box.height) / 0.63)
}

test "the path, the track on the wheel and the track in the riding view show one motion" {
  set_time_limit(180s)
  tab = play_page()
  model = play_model()
  track = model.marbles[0].track
  stopped = model.studio.wheel
  expect track.size > 1000 and stopped.rpm == 0.0

  var seen_on_wheel = 0, mirror_hits = 0
  for i in 100..1000 by 30 {
    mark = track[i]

    // The ramp hides some of the right side.
    if mark.in_room.x < 0.1 { expect is_blue(color_in_room(tab, mark.in_room)) }
    carried = mark.on_clay.rotate(vec(stopped.angle.cos(), stopped.angle.sin()))
    is_under_path = track.any(other => (other.in_room - carried).length() < 0.008)
    if carried.x < 0.1 and not is_under_path {
      expect has_track(tab, room, pixel_of(tab, carried))
      seen_on_wheel += 1
    }

    expect has_track(tab, clay, ride_pixel(tab, mark.on_clay))
    if has_track(tab, clay, ride_pixel(tab, vec(mark.on_clay.x, -mark.on_clay.y))) {
      mirror_hits += 1
    }
  }

  expect seen_on_wheel >= 10

  // The clay isn't so covered in tracks that any point would pass.
  expect mirror_hits <= 10
}

test "the dotted line runs where the marble will, and a filled cup's rim turns gold" {
  set_time_limit(120s)
  tab = open_game()

  // On the still wheel the line is straight. Its dots are 11 mm apart, so one of these is on one.
  dots = [-0.1, -0.103, -0.106, -0.109]
  expect dots.any(x => color_in_room(tab, vec(x, 0.0)).b > 200)
  expect not dots.any(x => color_in_room(tab, vec(x, 0.03)).b > 200)

  near_rim = plane.toward(200) * 0.358 + vec(0.0, -0.058)
  expect is_blue(color_in_room(tab, near_rim, height: -0.03))
  helpers.spin_to(tab, 60)
  tab.click("Roll")
  wait(8s)
  expect color_in_room(tab, near_rim, height: -0.03) == TestColor { r: 255, g: 210, b: 122, a: 255 }
}

test "the riding view has the marble at the end of its track, and the room has it on its path" {
  tab = open_game()
  var model = Lesson.first_circle.start()
  for _ in 0..3 {
    tab.click("Kick")
    model.kick()
  }

  tab.click("Roll")
  model.release(first_ramp)
  wait(2s)

  // The help stops the clock, and the model is run to within a few ticks of the same moment.
  tab.press("?")
  wait(200ms)
  var matches = 0
  for ticks in 1..=260 {
    _ = model.advance()
    mark = model.marbles[0].track.last() else continue
    beside = ride_pixel(tab, mark.on_clay * (1.0 + 0.007 / mark.on_clay.length()))
    if ticks >= 220 and is_blue(tab.color_at(clay, beside.x, beside.y)) {
      expect is_blue(color_in_room(tab, mark.in_room, height: 0.0135))
      matches += 1
    }
  }

  expect matches > 0
}

test "the ramp waits for its marble before it moves, and the marble ends up lying in its cup" {
  tab = open_game()
  tab.click("Free play")
  tab.click("Roll")
  tab.type("Around", "0")
  wait(200ms)
  expect color_in_room(tab, vec(0.16, 0.0), height: 0.03).g > 140
  wait(600ms)
  expect color_in_room(tab, vec(0.16, 0.0), height: 0.03).g < 140

  in_ivory_cup = vec(-0.358 + 0.018, 0.0)
  expect not is_blue(color_in_room(tab, in_ivory_cup, height: -0.04))
  wait(4s)
  expect is_blue(color_in_room(tab, in_ivory_cup, height: -0.04))
}
