import test_tabs { BrowserTab, TestColor, css, wait }
import ../helpers {
  chosen_cup, color_in_room, cup_drawn_at, first_settings, is_blue, open_free_play, open_game,
  pixel_of, point_in_room, ramp_settings, room,
}
import ../picture/readback { Twins }
import ../pointing { mouse }
import ../rules/lessons { first_ramp }
import ../rules/plane { toward }

with test_tabs

// Where the knob is when a lesson begins, and how high.
const knob = vec(0.278, 0.0)
const knob_height = 0.064

const gold = TestColor { r: 255, g: 210, b: 122, a: 255 }

test "a press on the clay puts the ramp there, and it follows until it's let go" {
  tab = open_game()
  expect ramp_settings(tab) == first_settings
  point_in_room(tab, vec(0.0, 0.18))
  tab.pointer_down()
  expect ramp_settings(tab) == ["270°", "19 cm/s", "0°", "180 mm"]

  point_in_room(tab, vec(-0.4, 0.0))
  tab.pointer_up()
  point_in_room(tab, vec(0.0, -0.1))
  expect ramp_settings(tab) == ["270°", "19 cm/s", "270°", "200 mm"]
}

test "the ramp is carried by its middle without jumping, and a press on the floor does nothing" {
  tab = open_game()
  point_in_room(tab, vec(-0.4, 0.2))
  tab.pointer_down()
  tab.pointer_up()
  point_in_room(tab, vec(0.19, 0.0), height: 0.04)
  tab.pointer_down()
  expect ramp_settings(tab) == first_settings
  point_in_room(tab, vec(0.12, 0.0), height: 0.04)
  expect ramp_settings(tab) == ["270°", "19 cm/s", "90°", "50 mm"]
}

test "the knob swings the ramp about its landing spot, and sets the speed" {
  tab = open_game()
  point_in_room(tab, knob, height: knob_height)
  tab.pointer_down()
  point_in_room(tab, vec(0.12, -0.191), height: knob_height)
  tab.pointer_up()
  expect ramp_settings(tab) == ["0°", "30 cm/s", "90°", "120 mm"]
}

test "on a large screen, the top of the knob's gold ring takes hold of the knob" {
  tab = open_game()
  tab.resize(1920, 950)
  tab.type("Reach", "0")
  wait(200ms)

  // The ring is 22 mm round the knob's marble, and heights are drawn at 0.6 of their size.
  (top, height) = (vec(0.158, 0.0), knob_height + 0.0135 + 0.022 / 0.6)
  expect color_in_room(tab, top, height: height) == gold
  point_in_room(tab, top, height: height)
  tab.pointer_down()
  point_in_room(tab, vec(0.0, -0.191), height: height)
  expect ramp_settings(tab) == ["0°", "30 cm/s", "90°", "0 mm"]
}

test "a second finger is ignored, and an interrupted drag is undone" {
  tab = open_game()
  (first, second) = (pixel_of(tab, vec(0.0, 0.18)), pixel_of(tab, vec(-0.1, 0.0)))
  tab.finger_down(room, first.x, first.y)
  tab.finger_down(room, second.x, second.y, finger: 2)
  tab.finger_move(room, second.x, second.y + 40.0, finger: 2)
  expect ramp_settings(tab) == ["270°", "19 cm/s", "0°", "180 mm"]
  tab.cancel_touch()
  expect ramp_settings(tab) == first_settings
}

test "the sliders move the ramp that's drawn" {
  tab = open_game()
  helpers.set_ramp(tab, 90, 30, 180, 100)
  wait(200ms)
  expect ramp_settings(tab) == ["90°", "30 cm/s", "180°", "100 mm"]

  // The first marble is in the knob.
  expect is_blue(color_in_room(tab, vec(-0.191, -0.1), height: 0.075 + 0.0135))
}

test "a drag that a dialog interrupts is over, wherever the button is let go" {
  tab = open_game()
  point_in_room(tab, vec(0.0, 0.18))
  tab.pointer_down()
  tab.press("?")
  tab.point_at(css("dialog h2"), 5.0, 5.0)
  tab.pointer_up()
  tab.press("escape")
  point_in_room(tab, vec(-0.1, 0.0))
  expect ramp_settings(tab) == ["270°", "19 cm/s", "0°", "180 mm"]
}

// The clay, the cups and the floor have none of these colors.
fn part_painted(color: TestColor) -> Part? {
  match (color.r << 16) | (color.g << 8) | color.b {
    0xffd27a => :knob
    0x6b5226 | 0x8f7135 | 0xd9bd7c | 0xbb9a56 | 0xf3e0aa => :body
    else => none
  }
}

// The first and the last pixel of a line that show a part of the ramp, if any does.
fn ends_of_paint(tab: BrowserTab, from: Vec, to: Vec) -> List<(Vec, Part)> {
  var ends = List<(Vec, Part)>()
  for (start, end) in [(from, to), (to, from)] {
    for i in 0..=40 {
      pixel = start.mix(end, F64(i) / 40.0)
      if part_painted(tab.color_at(room, pixel.x, pixel.y)) is some(part) {
        ends.push((pixel, part))
        break
      }
    }
  }

  ends
}

// This finds the ramp's outline by reading the picture, so it follows any change to the drawing.
test "on any screen, the ramp is taken hold of right up to the edge of what's drawn" {
  set_time_limit(180s)
  (width, height, aim, speed) = each((390, 800, 200, 35), (1920, 950, 0, 19), (2560, 1300, 70, 35))
  tab = open_game()
  tab.resize(width, height, pixel_ratio: if width < 1000 { 2.0 } else { 1.0 })
  helpers.set_ramp(tab, aim, speed, 0, 0)
  wait(200ms)
  ramp = Ramp { around: 0, reach: 0, aim, speed }
  across = plane.toward(aim).perpendicular() * 0.04
  var edges = List<(Vec, Part)>()
  for share in [0.02, 0.1, 0.3, 0.5, 0.7] {
    at = ramp.point(share)
    sides = [at.position + across, at.position - across].map(
      side => pixel_of(tab, side, height: at.height)
    )
    edges.append(ends_of_paint(tab, sides[0], sides[1]))
  }

  top = ramp.point(1.0)
  middle = pixel_of(tab, top.position, height: top.height + 0.0135)
  span = pixel_of(tab, vec(0.03, 0.0)).x - pixel_of(tab, vec(0.0, 0.0)).x
  for bearing in [0, 45, 90, 135] {
    out = plane.toward(bearing) * span
    edges.append(ends_of_paint(tab, middle + out, middle - out))
  }

  expect edges.size == 18 and edges.count(((_, part)) => part == :knob) >= 3

  // Just beyond the knob's ring, some bamboo shows.
  for bearing in 0..360 by 15 {
    pixel = middle + plane.toward(bearing) * (span * 0.79 + 1.0)
    if part_painted(tab.color_at(room, pixel.x, pixel.y)) == :body { edges.push((pixel, :body)) }
  }

  expect edges.size > 18
  for (pixel, part) in edges {
    before = ramp_settings(tab)
    tab.finger_down(room, pixel.x, pixel.y)
    expect (pixel, ramp_settings(tab)) == (pixel, before)

    // A drag by the knob then leaves the landing spot alone, and one by the bamboo moves only that.
    tab.finger_move(room, pixel.x + span, pixel.y + span)
    expect ramp_settings(tab) != before
    if part == :knob { expect ramp_settings(tab)[2..] == before[2..] }
    if part == :body { expect ramp_settings(tab)[..2] == before[..2] }
    tab.cancel_touch()
  }
}

// Drags a finger to the left, and returns the ramp's settings before it undoes the drag.
fn after_drag(tab: BrowserTab, from: Vec, pixels: F64 = 60.0) -> List<Text> {
  tab.finger_down(room, from.x, from.y)
  tab.finger_move(room, from.x - pixels, from.y)
  settings = ramp_settings(tab)
  tab.cancel_touch()
  settings
}

test "on a phone, the bamboo moves the ramp, and the knob aims it from a little way off" {
  set_time_limit(120s)
  (width, height, speed) = each((390, 800, 19), (390, 800, 5), (360, 640, 19), (667, 375, 19))
  tab = open_game()
  tab.resize(width, height)
  helpers.set_ramp(tab, 0, speed, 90, 120)
  wait(200ms)
  before = ramp_settings(tab)
  ramp = Ramp { ..first_ramp, aim: 0, speed }
  (lip, top) = (ramp.point(0.0), ramp.point(1.0))
  middle = pixel_of(tab, top.position, height: top.height + 0.0135)
  knobs_edge = pixel_of(tab, top.position, height: top.height + 0.0135 + 0.024 / 0.6)
  bamboo = pixel_of(tab, lip.position, height: lip.height).mix(knobs_edge, 0.5)
  expect part_painted(tab.color_at(room, bamboo.x, bamboo.y)) == :body

  moved = after_drag(tab, bamboo)
  expect moved[..2] == before[..2] and moved[2] == "270°"
  if width == 390 { expect moved[3] == "25 mm" }
  for below in [0.0, 20.0] {
    aimed = after_drag(tab, middle + vec(0.0, below))
    expect aimed[0] != "0°" and aimed[2..] == before[2..]
  }
}

// The ramp's settings, the chosen cup, and whether the far edge of the clay is dark, as it is when
// it's wet.
fn setup_of(tab: BrowserTab) -> (List<Text>, Text, Bool) {
  wait(200ms)
  (ramp_settings(tab), chosen_cup(tab), color_in_room(tab, vec(0.01, 0.28)).r < 135)
}

// A new part for the pointer to hold doesn't compile until it has its keys here.
test "whatever a drag on the canvas does, the keyboard can do too" {
  set_time_limit(120s)
  part = each(Part.knob, Part.body, Part.clay, Part.sponge, Part.cup(1))
  (from, to, height) = match part {
    :knob => (knob, vec(0.12, -0.3), knob_height)
    :body => (vec(0.19, 0.0), vec(0.07, 0.25), 0.04)
    :clay => (vec(-0.1, 0.1), vec(0.0, 0.25), 0.0)
    :sponge => (vec(0.0, 0.28), vec(0.0, 0.28), 0.0)
    :cup(_) => (vec(0.358, 0.0), vec(0.0, 0.358), -0.03)
  }

  keys: List<(Text, Text)> = match part {
    :knob => [("Aim", "home"), ("Speed", "end")]
    :body | :clay => [("Around", "home"), ("Reach", "end")]
    :sponge => [
      ("Sponge around", "home"),
      ("Sponge reach", "end"),
      ("Hold it on the clay", "space"),
    ]
    :cup(_) => [("Cup", "down"), ("Place", "home")]
  }

  tab = open_game()
  tab.click("Free play")
  if part == :sponge { tab.click("Wet sponge") }
  untouched = setup_of(tab)
  point_in_room(tab, from, height: height)
  tab.pointer_down()
  point_in_room(tab, to, height: height)
  tab.pointer_up()
  dragged = setup_of(tab)
  expect dragged != untouched

  helpers.choose_lesson(tab, 1)
  tab.click("Free play")
  if part == :sponge { tab.press_in("Wet sponge", "space") }
  expect setup_of(tab) == untouched
  for (control, key) in keys { tab.press_in(control, key) }
  expect setup_of(tab) == dragged
}

// The pointer is level with the cups' rims.
fn point_round(tab: BrowserTab, bearing: Bearing, meters: F64 = 0.38) {
  point_in_room(tab, toward(bearing) * meters, height: -0.03)
}

fn drag_round(tab: BrowserTab, from: Bearing, to: Bearing) {
  point_round(tab, from)
  tab.pointer_down()
  point_round(tab, to)
  tab.pointer_up()
}

fn expect_cups_at(tab: BrowserTab, places: [Bearing]) {
  wait(200ms)
  for cup, place in places {
    expect (place, cup_drawn_at(tab, place)) == (place, some(cup))
  }
}

const free_places: List<Bearing> = [30, 90, 150, 210, 270, 330]

test "a cup is taken hold of without a jump, and follows the pointer round the axis" {
  set_time_limit(120s)
  tab = open_free_play()
  point_round(tab, 95)
  tab.pointer_down()
  expect chosen_cup(tab) == "celadon 90°"
  for (bearing, meters) in [(95, 0.2), (115, 0.15), (100, 0.38), (115, 0.5)] {
    point_round(tab, bearing, meters: meters)
    expect chosen_cup(tab) == "celadon {bearing - 5}°"
  }

  tab.pointer_up()
  drag_round(tab, 330, 305)
  drag_round(tab, 27, 347)
  expect chosen_cup(tab) == "cobalt 350°" and ramp_settings(tab) == first_settings
  expect_cups_at(tab, [350, 110, 150, 210, 270, 305])
}

test "a dragged cup stops at its neighbor and then hops over, and an interrupted drag is undone" {
  tab = open_free_play()
  start = pixel_of(tab, toward(150) * 0.38, height: -0.03)
  tab.finger_down(room, start.x, start.y)
  for (bearing, place) in [(185, 185), (205, 190), (215, 230), (240, 240)] {
    to = pixel_of(tab, toward(bearing) * 0.38, height: -0.03)
    tab.finger_move(room, to.x, to.y)
    expect chosen_cup(tab) == "honey {place}°"
  }

  expect_cups_at(tab, [30, 90, 240, 210, 270, 330])
  tab.cancel_touch()
  expect_cups_at(tab, free_places)
}

test "a cup that's dragged while a marble rolls catches it, and a replay shows it move" {
  set_time_limit(240s)
  var twins = Twins(:free_play)
  tab = twins.tab
  twins.spin_to_80()
  twins.roll(first_ramp)
  twins.run(12)
  point_round(tab, 210)
  tab.pointer_down()
  point_round(tab, 220)
  twins.run(4)
  expect helpers.rpm(tab) == 66
  point_round(tab, 231)
  tab.pointer_up()

  // The model's cups are never moved, so its marble falls on the floor by the same path.
  twins.run_to_the_end()
  expect helpers.news(tab) == "Marble 1 made 3 loops and landed in the Plum cup."
  unmoved = twins.model.marbles[0]
  expect unmoved.stage == :on_floor
  for i in 100..unmoved.track.size - 20 by 100 {
    at = unmoved.track[i].in_room
    if at.x < 0.09 or at.y < -0.04 { expect is_blue(color_in_room(tab, at)) }
  }

  tab.press("l")
  expect helpers.readout(tab) == "13.42 s · 40 rpm · 3 loops · in the Plum cup"
  for (moment, place) in [(360, 210), (361, 220), (481, 231)] {
    tab.type("Moment", "{moment}")
    wait(250ms)
    expect cup_drawn_at(tab, place, canvas: helpers.past_room) == 3
  }
}

test "the ramp, the clay and the sponge each take a press before a cup does" {
  set_time_limit(120s)
  tab = open_free_play()

  // The near edge of this ramp is drawn over the far side of the Celadon cup's mouth.
  helpers.set_ramp(tab, 270, 35, 90, 200)
  wait(200ms)
  over_cup = vec(0.34, 0.051)
  expect part_painted(color_in_room(tab, over_cup, height: -0.03)) == :body
  point_in_room(tab, over_cup, height: -0.03)
  tab.pointer_down()
  point_in_room(tab, over_cup - vec(0.2, -0.1), height: -0.03)
  tab.pointer_up()
  expect ramp_settings(tab) == ["270°", "35 cm/s", "0°", "100 mm"]

  // The wheel overhangs the Oxblood cup.
  point_round(tab, 330, meters: 0.31)
  tab.pointer_down()
  point_in_room(tab, vec(0.0, -0.1))
  tab.pointer_up()
  expect ramp_settings(tab) == ["270°", "35 cm/s", "180°", "100 mm"]

  tab.click("Wet sponge")
  drag_round(tab, 150, 175)
  expect chosen_cup(tab) == "cobalt 30°"
  expect_cups_at(tab, free_places)
  helpers.place_cup(tab, "Honey", 175)
  expect_cups_at(tab, [30, 90, 175, 210, 270, 330])
}

test "on a phone, a cup that's beside the knob can still be taken hold of" {
  tab = open_free_play()
  tab.resize(360, 640)
  helpers.set_ramp(tab, 270, 35, 90, 200)
  (from, to) = (toward(90) * 0.358, toward(110) * 0.358)
  (start, end) = (pixel_of(tab, from, height: -0.03), pixel_of(tab, to, height: -0.03))
  tab.finger_down(room, start.x, start.y)
  tab.finger_move(room, end.x, end.y)
  expect chosen_cup(tab) == "celadon 110°" and ramp_settings(tab)[2..] == ["90°", "200 mm"]
}

// This finds the outline by reading the picture, where only the cup is opaque.
test "a cup is taken hold of right up to the edge of what's drawn, and not beyond" {
  set_time_limit(120s)
  tab = open_free_play()
  tab.resize(1280, 800)
  wait(200ms)
  middle = pixel_of(tab, toward(150) * 0.358, height: -0.05)
  for bearing in 0..=90 by 15 {
    out = toward(bearing + 70)
    var edge = middle + out * 70.0
    while tab.color_at(room, edge.x, edge.y).a < 255 { edge -= out }
    for (pixel, wanted) in [(edge + out * 4.0, "cobalt 30°"), (edge - out, "honey 150°")] {
      tab.type("Cup", "Cobalt")
      tab.finger_down(room, pixel.x, pixel.y)
      tab.finger_up()
      expect (bearing, chosen_cup(tab)) == (bearing, wanted)
    }
  }
}

test "where one cup is drawn in front of another, a press takes the one in front" {
  tab = open_free_play()
  for (place, chosen) in [(70, "celadon 90°"), (110, "cobalt 110°")] {
    helpers.place_cup(tab, "Cobalt", place)
    point_round(tab, (place + 90) / 2 + 2, meters: 0.358)
    tab.pointer_down()
    tab.pointer_up()
    expect chosen_cup(tab) == chosen
  }
}

test "a lesson has no Cup or Place, and dragging its cups moves nothing" {
  tab = open_free_play()

  // Not even a drag that began in free play does.
  point_round(tab, 330)
  tab.pointer_down()
  tab.press_in("Free play", "home")
  point_round(tab, 300)
  tab.pointer_up()
  expect_cups_at(tab, [200])

  helpers.choose_lesson(tab, 2)
  expect not tab.is_visible("Cup") and not tab.is_visible("Place")
  for place in [290, 60, 150] { drag_round(tab, place, place + 25) }
  expect_cups_at(tab, [290, 60, 150])
  expect ramp_settings(tab) == first_settings
}

test "a cup whose drag a dialog ends stays where it had got to" {
  tab = open_free_play()
  point_round(tab, 150)
  tab.pointer_down()
  point_round(tab, 170)
  canvas = tab.bounding_box(room)
  further = vec(canvas.x, canvas.y) + pixel_of(tab, toward(180) * 0.38, height: -0.03)
  tab.press("?")
  mouse.drag_to(tab, further)
  tab.press("escape")
  point_round(tab, 130)
  tab.pointer_up()
  expect chosen_cup(tab) == "honey 170°" and ramp_settings(tab) == first_settings
}
