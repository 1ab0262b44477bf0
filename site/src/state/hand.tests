import test_tabs { TestColor, css, wait }
import ../helpers {
  color_in_room, is_blue, open_game, pixel_of, point_in_room, ramp_settings, room,
}

with test_tabs

const at_first: List<Text> = ["270°", "19 cm/s", "90°", "120 mm"]

// Where the knob is when a lesson begins, and how high.
const knob = vec(0.278, 0.0)
const knob_height = 0.064

const gold = TestColor { r: 255, g: 210, b: 122, a: 255 }

test "a press on the clay puts the ramp there, and it follows until it's let go" {
  tab = open_game()
  expect ramp_settings(tab) == at_first
  point_in_room(tab, vec(0.0, 0.18))
  tab.pointer_down()
  expect ramp_settings(tab) == ["270°", "19 cm/s", "0°", "180 mm"]

  point_in_room(tab, vec(-0.4, 0.0))
  tab.pointer_up()
  point_in_room(tab, vec(0.0, -0.1))
  expect ramp_settings(tab) == ["270°", "19 cm/s", "270°", "200 mm"]
}

test "the ramp is carried by its middle without jumping, and a press on the floor does nothing" {
  tab = open_game()
  point_in_room(tab, vec(-0.4, 0.2))
  tab.pointer_down()
  tab.pointer_up()
  point_in_room(tab, vec(0.19, 0.0), height: 0.04)
  tab.pointer_down()
  expect ramp_settings(tab) == at_first
  point_in_room(tab, vec(0.12, 0.0), height: 0.04)
  expect ramp_settings(tab) == ["270°", "19 cm/s", "90°", "50 mm"]
}

test "the knob swings the ramp about its landing spot, and sets the speed" {
  tab = open_game()
  point_in_room(tab, knob, height: knob_height)
  tab.pointer_down()
  point_in_room(tab, vec(0.12, -0.191), height: knob_height)
  tab.pointer_up()
  expect ramp_settings(tab) == ["0°", "30 cm/s", "90°", "120 mm"]
}

test "on a large screen, the top of the knob's gold ring takes hold of the knob" {
  tab = open_game()
  tab.resize(1920, 950)
  tab.type("Reach", "0")
  wait(200ms)

  // The ring is 22 mm round the waiting marble, and heights are drawn at 0.6 of their size.
  (top, height) = (vec(0.158, 0.0), knob_height + 0.0135 + 0.022 / 0.6)
  expect color_in_room(tab, top, height: height) == gold
  point_in_room(tab, top, height: height)
  tab.pointer_down()
  point_in_room(tab, vec(0.0, -0.191), height: height)
  expect ramp_settings(tab) == ["0°", "30 cm/s", "90°", "0 mm"]
}

test "a second finger is ignored, and an interrupted drag is undone" {
  tab = open_game()
  (first, second) = (pixel_of(tab, vec(0.0, 0.18)), pixel_of(tab, vec(-0.1, 0.0)))
  tab.finger_down(room, first.x, first.y)
  tab.finger_down(room, second.x, second.y, finger: 2)
  tab.finger_move(room, second.x, second.y + 40.0, finger: 2)
  expect ramp_settings(tab) == ["270°", "19 cm/s", "0°", "180 mm"]
  tab.cancel_touch()
  expect ramp_settings(tab) == at_first
}

test "the sliders move the ramp that's drawn" {
  tab = open_game()
  helpers.set_ramp(tab, 90, 30, 180, 100)
  wait(200ms)
  expect ramp_settings(tab) == ["90°", "30 cm/s", "180°", "100 mm"]

  // The first marble waits on the knob.
  expect is_blue(color_in_room(tab, vec(-0.191, -0.1), height: 0.075 + 0.0135))
}

test "a drag that a dialog interrupts is over, wherever the button is let go" {
  tab = open_game()
  point_in_room(tab, vec(0.0, 0.18))
  tab.pointer_down()
  tab.press("?")
  tab.point_at(css("dialog h2"), 5.0, 5.0)
  tab.pointer_up()
  tab.press("escape")
  point_in_room(tab, vec(-0.1, 0.0))
  expect ramp_settings(tab) == ["270°", "19 cm/s", "0°", "180 mm"]
}
