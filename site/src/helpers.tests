// Steps and questions that the page tests share.
import test_tabs { BrowserTab, TestColor, becomes_true, css, open_tab, wait }
import ./rules/plane { Bearing, Vec, toward, vec }

pub const room = css("#room")
pub const past_room = css("#past-room")

// Ten frames a second keep the tests quick, and don't change how a marble rolls.
pub fn open_game() -> BrowserTab {
  tab = open_tab("/")
  tab.set_frame_rate(10)
  tab.click("Take the wheel")
  wait(200ms)
  tab
}

pub fn open_free_play() -> BrowserTab {
  tab = open_game()
  tab.click("Free play")
  tab
}

pub fn rpm(tab: BrowserTab) -> Int {
  tab.texts(css("#rpm"))[0].to_int() else panic("the speed is a whole number")
}

// Kicks the wheel past a speed, and lets it coast down to that.
pub fn spin_to(tab: BrowserTab, wanted: Int) {
  for _ in 0..(wanted - rpm(tab)) / 22 + 1 { tab.click("Kick") }
  wait(1s)
  expect becomes_true(20s, () => rpm(tab) <= wanted)
}

pub fn roll_at(tab: BrowserTab, speed: Int) {
  spin_to(tab, speed)
  tab.click("Roll")
  wait_for_ends(tab)
}

// Rolls marbles one after another, and leaves each the time to get off the ramp.
pub fn roll_several(tab: BrowserTab, count: Int) {
  for _ in 0..count {
    tab.click("Roll")
    wait(750ms)
  }
}

// This returns as the last marble ends, which is 1.2 seconds before any plate opens.
pub fn wait_for_ends(tab: BrowserTab) {
  expect becomes_true(20s, () => not tally(tab).contains("rolling"))
}

pub fn roll_and_wait(tab: BrowserTab, count: Int = 1) {
  roll_several(tab, count)
  wait_for_ends(tab)
}

// Where a point of the room is drawn. This is worked out afresh, and not by the page's camera.
pub fn pixel_of(tab: BrowserTab, point: Vec, height: F64 = 0.0, canvas: Str = room) -> Vec {
  box = tab.bounding_box(canvas)
  scale = min(box.width / 0.94, box.height / 0.8)
  vec(box.width / 2.0, box.height / 2.0)
    + vec(point.x, -0.02 - 0.8 * point.y - 0.6 * height) * scale
}

pub fn color_in_room(
  tab: BrowserTab,
  point: Vec,
  height: F64 = 0.0,
  canvas: Str = room,
) -> TestColor {
  pixel = pixel_of(tab, point, height: height, canvas: canvas)
  tab.color_at(canvas, pixel.x, pixel.y)
}

// The first marble is blue, as is its track, and the clay is red.
pub fn is_blue(color: TestColor) -> Bool { color.b > 180 and color.b > color.r + 20 }

pub fn point_in_room(tab: BrowserTab, point: Vec, height: F64 = 0.0) {
  pixel = pixel_of(tab, point, height: height)
  tab.point_at(room, pixel.x, pixel.y)
}

// The ramp's aim, speed, around and reach.
pub fn ramp_settings(tab: BrowserTab) -> List<Text> { tab.texts(css("#ramp .amount")) }

// What those are when a lesson begins.
pub const first_settings: List<Text> = ["270°", "19 cm/s", "90°", "120 mm"]

pub fn coach(tab: BrowserTab) -> Text { tab.texts(css("#coach")).join("") }

pub fn news(tab: BrowserTab) -> Text { tab.texts(css("#news")).join("") }

pub fn tally(tab: BrowserTab) -> Text { tab.texts(css("#tally")).join("") }

pub fn cups(tab: BrowserTab) -> List<Text> { tab.texts(css("#cups li")) }

pub fn moment(tab: BrowserTab) -> Int {
  tab.value("Moment").to_int() else panic("the moment is a whole number")
}

pub fn readout(tab: BrowserTab) -> Text { tab.texts(css("#readout")).join("") }

pub fn review(tab: BrowserTab) -> Text { tab.texts(css("#review")).join("") }

pub fn choose_lesson(tab: BrowserTab, number: Int) {
  tab.click(css("[role=tab]:nth-child({number})"))
}

pub fn set_ramp(tab: BrowserTab, aim: Int, speed: Int, around: Int, reach: Int) {
  for (label, amount) in [("Aim", aim), ("Speed", speed), ("Around", around), ("Reach", reach)] {
    tab.type(label, "{amount}")
  }
}

// What Cup and Place show, such as "cobalt 30°".
pub fn chosen_cup(tab: BrowserTab) -> Text {
  "{tab.value("Cup")} {tab.texts(css("#cup .amount")).join("")}"
}

pub fn place_cup(tab: BrowserTab, glaze: Str, place: Bearing) {
  tab.type("Cup", glaze)
  tab.type("Place", "{place}")
}

// The colors of the cups' rims, in order. Any filled cup's is gold.
const rims = [0x6f9be0, 0x9fd0b4, 0xe8b654, 0xbd7fb0, 0xefe5d0, 0xd96a5c]

// The empty cup whose rim is drawn on both sides of a place. One that's a degree out isn't found.
pub fn cup_drawn_at(tab: BrowserTab, place: Bearing, canvas: Str = room) -> Size? {
  sides = [-0.058, 0.058].map(side => {
    point = toward(place) * 0.358 + toward(place).perpendicular() * side
    seen = color_in_room(tab, point, height: -0.03, canvas: canvas)
    (seen.r << 16) | (seen.g << 8) | seen.b
  })

  if sides[0] == sides[1] { rims.find(sides[0]) } else { none }
}

// The canvas is clear there, but for shadows.
pub fn is_floor_bare(tab: BrowserTab, place: Bearing, canvas: Str = room) -> Bool {
  seen = color_in_room(tab, toward(place) * 0.39, height: -0.03, canvas: canvas)
  seen.r + seen.g + seen.b == 0 and seen.a < 128
}
