import test_tabs { BrowserTab, TestColor, becomes_true, css, role, wait }
import ../helpers {
  color_in_room, cups, first_settings, open_game, past_room, ramp_settings, roll_at,
}
import ../picture/readback { Twins }
import ../rules/lessons { first_ramp }
import ../rules/marble { Marble }
import ../rules/plane

with test_tabs

const cost = "What if counts as a hint."

fn outcome(tab: BrowserTab) -> Text { tab.texts(css("#outcome")).join("") }

fn sliders(tab: BrowserTab) -> List<Text> { tab.texts(css("#what-if .amount")) }

fn is_dot(color: TestColor) -> Bool { color.r > 240 and color.g > 200 }

// Whether there are dots all along a marble's path, once that's swung clockwise by some degrees.
// They're 11 mm apart, so each place is searched for 12 mm along the path.
fn is_dotted(tab: BrowserTab, rolled: Marble, turn: Int = 0) -> Bool {
  path = rolled.track.map(mark => mark.in_room.rotate(plane.at_angle(F64(-turn).to_radians())))
  for i in 60..path.size - 20 by 150 {
    along = (path[i + 1] - path[i]).normalize_or_zero()
    is_under_ramp = path[i].x > 0.09 and path[i].y > -0.15
    has_dot = [-0.0045, -0.0015, 0.0015, 0.0045].any(
      offset => is_dot(color_in_room(tab, path[i] + along * offset, canvas: past_room))
    )
    if not is_under_ramp and not has_dot { return false }
  }

  true
}

test "a miss is mended, and the mended shot fills the cup" {
  set_time_limit(240s)
  var twins = Twins(:long_way)
  tab = twins.tab
  twins.spin_to_70()
  twins.roll(first_ramp)
  twins.run_to_the_end()
  real = twins.model.marbles[0]
  tab.press("l")
  wait(250ms)
  expect tab.is_visible(cost) and sliders(tab) == [] and not is_dotted(tab, real)

  tab.click("What if")
  wait(250ms)
  expect sliders(tab) == ["70 rpm", "0°"] and is_dotted(tab, real)
  expect outcome(tab) == "This would make 2 loops, then hit the floor."

  // The line is drawn in full, whatever the moment.
  tab.type("Moment", "0")
  tab.type("Turn", "39")
  wait(250ms)
  expect is_dotted(tab, real, turn: 39) and not is_dotted(tab, real)
  expect outcome(tab) == "This would reach the Cobalt cup, but with 2 loops."

  tab.type("Wheel", "84")
  tab.type("Turn", "34")
  expect outcome(tab) == "This would make 3 loops, then fill the Cobalt cup."
  tab.click("Use this shot")
  expect not tab.is_visible(role(:dialog)) and tab.is_visible("Roll at 84")
  expect ramp_settings(tab) == ["304°", "19 cm/s", "124°", "120 mm"]

  tab.resize(1000, 600)
  tab.set_frame_rate(10)
  roll_at(tab, 84)
  expect cups(tab)[0] == "Cobalt: filled"
  tab.click("Start over")
  expect ramp_settings(tab) == first_settings
}

test "the line starts from the release, and in free play it's no hint" {
  set_time_limit(240s)
  var twins = Twins(:free_play)
  tab = twins.tab
  twins.spin_to_70()
  twins.roll(first_ramp)
  twins.run_to_the_end()
  for control in ["Wet sponge", "Hold it on the clay"] { tab.click(control) }
  wait(2s)
  for control in ["Wet sponge", "Reverse"] { tab.click(control) }
  tab.type("Tilt", "5")
  tab.press("r")
  wait(4s)
  tab.press("l")
  tab.click("What if")
  expect sliders(tab) == ["0 rpm", "0°"] and not tab.is_visible(cost)
  tab.type("Wheel", "50")
  tab.type("Turn", "-100")
  expect sliders(tab) == ["50 rpm", "−100°"]

  tab.click("Marble 1")
  wait(250ms)
  expect sliders(tab) == ["70 rpm", "0°"] and is_dotted(tab, twins.model.marbles[0])
  expect outcome(tab) == "This would reach the Plum cup again."

  tab.type("Turn", "-100")
  for control in ["Use this shot", "Start over"] { tab.click(control) }
  expect ramp_settings(tab) == ["170°", "19 cm/s", "350°", "120 mm"]
}

fn stars(tab: BrowserTab) -> Text? {
  expect becomes_true(2s, () => tab.is_visible(role(:dialog, "Your plate")))
  tab.attribute(css("dialog .stars"), "aria-label")
}

test "the replay is free, but What if costs a star, even if its shot isn't used" {
  set_time_limit(240s)
  (control, expected) = each(("Play", "3 of 3 stars"), ("What if", "2 of 3 stars"))
  tab = open_game()
  roll_at(tab, 82)
  expect cups(tab) == ["Cobalt: 1 loop"]
  tab.press("l")
  tab.click(control)
  wait(1s)
  tab.click("Close")
  roll_at(tab, 60)
  expect stars(tab) == expected
}

test "after a win or a loss, What if leaves the stars, but the ramp goes back at the next start" {
  set_time_limit(240s)
  is_won = each(true, false)
  tab = open_game()
  if is_won { roll_at(tab, 60) } else { helpers.roll_and_wait(tab, count: 7) }
  tab.press("l")
  tab.click("What if")
  tab.type("Turn", "10")
  tab.click("Use this shot")
  if is_won {
    expect stars(tab) == "3 of 3 stars"
  } else {
    expect becomes_true(2s, () => tab.is_visible("Out of marbles"))
    wait(1100ms)
  }

  expect ramp_settings(tab) == ["280°", "19 cm/s", "100°", "120 mm"]
  if is_won { tab.press("escape") }
  tab.click(if is_won { "Start over" } else { "Try again" })
  expect ramp_settings(tab) == first_settings
}

test "a shot can be mended by keyboard alone, and What if is off when Look back next opens" {
  set_time_limit(120s)
  tab = open_game()
  tab.press("r")
  wait(4s)
  for key in ["l", "tab", "tab", "enter", "tab", "end", "left", "tab", "home", "right", "tab"] {
    tab.press(key)
  }

  expect sliders(tab) == ["99 rpm", "−179°"]
  tab.press("enter")
  expect ramp_settings(tab) == ["91°", "19 cm/s", "271°", "120 mm"] and tab.is_visible("Roll at 99")
  tab.press("l")
  expect tab.is_visible("What if") and sliders(tab) == []
}

// How many of twelve places on the Plum cup's rim have its glaze, if it were to stand here.
fn plum_on_rim(tab: BrowserTab, place: plane.Bearing) -> Int {
  List
    .filled_by(12, i => plane.toward(place) * 0.358 + plane.toward(i * 30) * 0.058)
    .count(
      point => color_in_room(tab, point, height: -0.03, canvas: past_room)
        == TestColor { r: 0xbd, g: 0x7f, b: 0xb0, a: 255 }
    )
}

test "What if goes by where the cups stand now, and shows that beside where they stood" {
  set_time_limit(240s)
  note = "Dashes show a cup’s new place."
  var twins = Twins(:free_play)
  tab = twins.tab
  twins.spin_to_80()
  twins.roll(first_ramp)
  twins.run_to_the_end()
  tab.press("l")
  tab.click("What if")
  expect outcome(tab) == "This would make 3 loops, then hit the floor." and not tab.is_visible(note)

  tab.click("Close")
  helpers.place_cup(tab, "Plum", 231)
  tab.press("l")
  wait(250ms)
  expect plum_on_rim(tab, 231) == 0 and not tab.is_visible(note)
  tab.click("What if")
  wait(250ms)
  expect outcome(tab) == "This would make 3 loops, then fill the Plum cup."
  expect 4 <= plum_on_rim(tab, 231) <= 10 and tab.is_visible(note)
  expect helpers.cup_drawn_at(tab, 210, canvas: past_room) == 3
  expect helpers.review(tab).ends_with("21° clockwise of the Plum cup.")

  // At this speed it would have landed in that cup, where it stood.
  tab.type("Wheel", "70")
  expect outcome(tab) == "This would make 2 loops, then hit the floor."
}
