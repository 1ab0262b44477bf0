import test_tabs { TestColor, wait }
import ../helpers { color_in_room, is_blue, open_game }
import ../picture/readback { Sight, Twins }
import ../rules/lessons { first_ramp }
import ../rules/plane { Vec, vec }

with test_tabs

// A track is about a pixel wide, so this looks at the four pixels round a point for its blue.
fn has_track(sight: Sight, on_clay: Vec) -> Bool {
  [vec(-0.5, -0.5), vec(0.5, -0.5), vec(-0.5, 0.5), vec(0.5, 0.5)].any(nudge => {
    // A pixel is read at its middle, since its edge may be rounded into the one before.
    middle = (sight.pixel(on_clay) + nudge).map(F64.floor) + 0.5
    sight.tab.color_at(sight.canvas, middle.x, middle.y).b > 130
  })
}

test "the path, the track on the wheel and the track in the riding view show one motion" {
  set_time_limit(180s)
  var twins = Twins(:first_circle, is_sharp: false)
  for _ in 0..4 { twins.kick() }
  twins.roll(first_ramp)
  twins.run_to_the_end()

  // This shot happens to win, and the page's wheel waits for the plate. Both stop at one angle.
  twins.run(12)
  twins.tab.click("Back to the wheel")
  twins.run(200)
  track = twins.model.marbles[0].track
  expect track.size > 1000 and twins.model.studio.wheel.rpm == 0.0

  (room, ride) = (twins.sight(:room), twins.sight(:ride))
  var seen_on_wheel = 0, mirror_hits = 0
  for i in 100..1000 by 30 {
    mark = track[i]

    // The ramp hides some of the right side.
    if mark.in_room.x < 0.1 { expect is_blue(color_in_room(twins.tab, mark.in_room)) }
    carried = twins.in_room(mark.on_clay)
    is_under_path = track.any(other => (other.in_room - carried).length() < 0.008)
    if carried.x < 0.1 and not is_under_path {
      expect has_track(room, mark.on_clay)
      seen_on_wheel += 1
    }

    expect has_track(ride, mark.on_clay)
    if has_track(ride, vec(mark.on_clay.x, -mark.on_clay.y)) { mirror_hits += 1 }
  }

  expect seen_on_wheel >= 10

  // The clay isn't so covered in tracks that any point would pass.
  expect mirror_hits <= 10
}

test "the dotted line runs where the marble will, and a filled cup's rim turns gold" {
  set_time_limit(120s)
  tab = open_game()

  // On the still wheel the line is straight. Its dots are 11 mm apart, so one of these is on one.
  dots = [-0.1, -0.103, -0.106, -0.109]
  expect dots.any(x => color_in_room(tab, vec(x, 0.0)).b > 200)
  expect not dots.any(x => color_in_room(tab, vec(x, 0.03)).b > 200)

  near_rim = plane.toward(200) * 0.358 + vec(0.0, -0.058)
  expect is_blue(color_in_room(tab, near_rim, height: -0.03))
  helpers.spin_to(tab, 60)
  tab.click("Roll")
  wait(8s)
  expect color_in_room(tab, near_rim, height: -0.03) == TestColor { r: 255, g: 210, b: 122, a: 255 }
}

test "the riding view has the marble at the end of its track, and the room has it on its path" {
  var twins = Twins(:first_circle, is_sharp: false)
  for _ in 0..3 { twins.kick() }
  twins.roll(first_ramp)
  twins.run(8)
  mark = twins.model.marbles[0].track.last() else panic("it landed after 0.6 seconds")

  // This is 7 mm from the track, so only the marble can be blue there.
  beside = mark.on_clay * (1.0 + 0.007 / mark.on_clay.length())
  expect is_blue(twins.sight(:ride).color(beside))
  expect is_blue(color_in_room(twins.tab, mark.in_room, height: 0.0135))
}

test "the ramp waits for its marble before it moves, and the marble ends up lying in its cup" {
  tab = open_game()
  tab.click("Free play")
  tab.click("Roll")
  tab.type("Around", "0")
  wait(200ms)
  expect color_in_room(tab, vec(0.16, 0.0), height: 0.03).g > 140
  wait(600ms)
  expect color_in_room(tab, vec(0.16, 0.0), height: 0.03).g < 140

  in_ivory_cup = vec(-0.358 + 0.018, 0.0)
  expect not is_blue(color_in_room(tab, in_ivory_cup, height: -0.04))
  wait(4s)
  expect is_blue(color_in_room(tab, in_ivory_cup, height: -0.04))
}
