// What the tests of the pictures share: a page that's played in step with a model, and the colors
// that it shows at places on the clay.
import test_tabs { BrowserTab, TestColor, css, open_blank_tab, wait }
import ../helpers
import ../rules/ball { Tilt }
import ../rules/lessons { Lesson }
import ../rules/plane { Vec, vec }
import ../rules/ramp { Ramp }
import ../rules/round { Round }

// The page and the model get the same moves in the same ticks.
pub data Twins {
  tab: BrowserTab,
  model: Round,
  ramp: Ramp = lessons.first_ramp,
  film: List<Round>? = none,
}

// On a sharp screen a track fills a pixel. The other is the usual 1280 by 800.
pub fn Twins.new(lesson: Lesson, is_sharp: Bool = true) -> Twins {
  tab = open_blank_tab()
  if is_sharp { tab.resize(1280, 900, pixel_ratio: 2.0) }
  tab.set_frame_rate(4)
  tab.visit("/")
  tab.click("Take the wheel")
  wait(500ms)

  // A slow frame leaves half a tick owing, so rounding can't move a tick into another frame.
  tab.press("m")
  wait(250ms)
  tab.press("m")
  helpers.choose_lesson(tab, Int(lesson) + 1)
  Twins { tab, model: lesson.start() }
}

pub fn Twins.kick(edit self) {
  @tab.press("k")
  @model.kick()
}

pub fn Twins.brake(edit self) {
  @tab.press("b")
  @model.brake()
}

pub fn Twins.reverse(edit self) {
  @tab.click("Reverse")
  @model.reverse()
}

pub fn Twins.tilt(edit self, tenths: Int) {
  @tab.type("Tilt", "{tenths}")
  @model.set_tilt(Tilt { tenths })
}

// Takes the sponge, or puts it away.
pub fn Twins.toggle_sponge(self) { @tab.click("Wet sponge") }

// The sponge has to have been taken.
pub fn Twins.hold_sponge(edit self, in_room: Vec, frames: Int) {
  helpers.point_in_room(@tab, in_room)
  @tab.pointer_down()
  @model.wet(in_room)
  @run(frames, sponge: in_room)
  @tab.pointer_up()
}

// Brings a still wheel to within a hundredth of 70 rpm, coasting.
pub fn Twins.spin_to_70(edit self) {
  for _ in 0..3 { @kick() }
  @run(17)
  @kick()
  @run(14)
  expect @model.studio.wheel.rpm.is_near(70.0, 0.01)
}

// The same, for 80 rpm.
pub fn Twins.spin_to_80(edit self) {
  for frames in [5, 4, 0, 12] {
    @kick()
    @run(frames)
  }

  expect @model.studio.wheel.rpm.is_near(80.0, 0.01)
}

// Typing is slow, so this leaves alone the sliders that are already right.
fn Twins.set_ramp(edit self, wanted: Ramp) {
  if wanted.aim != @ramp.aim { @tab.type("Aim", "{wanted.aim}") }
  if wanted.speed != @ramp.speed { @tab.type("Speed", "{wanted.speed}") }
  if wanted.around != @ramp.around { @tab.type("Around", "{wanted.around}") }
  if wanted.reach != @ramp.reach { @tab.type("Reach", "{wanted.reach}") }
  @ramp = wanted
}

pub fn Twins.roll(edit self, from: Ramp) {
  @set_ramp(from)
  @tab.click("Roll")
  expect @model.release(from)
}

// A frame is a quarter of a second. `sponge` is where that's being held.
pub fn Twins.run(edit self, frames: Int, sponge: Vec? = none) {
  wait(250ms * frames)
  for ticks in 1..=30 * frames {
    _ = @model.advance()
    if sponge is some(point) { @model.wet(point) }
    if ticks % 30 == 0 and edit @film is some(film) { film.push(@model) }
  }
}

pub fn Twins.run_to_the_end(edit self) {
  while @model.tally().rolling > 0 { @run(1) }
}

// Until `end_film`, the model is copied after each frame, which is every thirtieth tick.
pub fn Twins.start_film(edit self) { @film = [] }

pub fn Twins.end_film(edit self) -> List<Round> { @film.take() else panic("no film was started") }

// This is out at the right edge, where it hides the least.
pub const parked = Ramp { around: 90, reach: 200, aim: 270, speed: 5 }

pub type Picture = room | ride | plate

pub fn Twins.is_behind_ramp(self, picture: Picture, on_clay: Vec) -> Bool {
  expect @ramp == parked or @ramp == lessons.first_ramp
  point = @in_room(on_clay)
  picture == :room and point.x > (if @ramp == parked { 0.17 } else { 0.095 }) and point.y > -0.04
}

// Whether a point is clear of the rim, the ramp, and the marbles with their shadows and badges.
pub fn Twins.is_in_the_open(self, picture: Picture, on_clay: Vec) -> Bool {
  point = @in_room(on_clay)
  reach = match picture {
    :room => 0.06
    :ride => 0.018
    :plate => 0.0
  }

  point.length() < 0.29
    and not @is_behind_ramp(picture, on_clay)
    and @model.marbles.all(
      rolled => rolled.stage.is_end() or (rolled.ball.position - point).length() >= reach
    )
}

// A picture of the clay. `right` and `away` are the pixels that a meter of the clay's x and y
// cover.
pub data Sight { tab: BrowserTab, canvas: Text, axis: Vec, right: Vec, away: Vec }

// Firing a plate stops the clock, with all three pictures on the page.
pub fn Twins.freeze(edit self) {
  @set_ramp(parked)
  @tab.click("Fire a plate")
  wait(2s)
}

pub fn Twins.in_room(self, on_clay: Vec) -> Vec { on_clay.rotate(@facing()) }

pub fn Twins.on_clay(self, in_room: Vec) -> Vec { in_room.rotate(vec(@facing().x, -@facing().y)) }

fn Twins.facing(self) -> Vec {
  vec(@model.studio.wheel.angle.cos(), @model.studio.wheel.angle.sin())
}

// This is worked out afresh, and not by the page's own transforms. Look back has its own canvases.
pub fn Twins.sight(self, picture: Picture, is_replay: Bool = false) -> Sight {
  if picture == :room {
    room = if is_replay { helpers.past_room } else { helpers.room }
    axis = helpers.pixel_of(@tab, vec(0.0, 0.0), canvas: room)
    right = helpers.pixel_of(@tab, @in_room(vec(1.0, 0.0)), canvas: room) - axis
    away = helpers.pixel_of(@tab, @in_room(vec(0.0, 1.0)), canvas: room) - axis
    return Sight { tab: @tab, canvas: room, axis, right, away }
  }

  ride = css(if is_replay { "#past-clay" } else { "#clay" })
  (canvas, meters) = if picture == :ride { (ride, 0.63) } else { (css("#plate"), 0.674) }
  box = @tab.bounding_box(canvas)
  scale = min(box.width, box.height) / meters
  axis = vec(box.width, box.height) / 2.0
  Sight { tab: @tab, canvas, axis, right: vec(scale, 0.0), away: vec(0.0, -scale) }
}

pub fn Sight.pixel(self, on_clay: Vec) -> Vec { @axis + @right * on_clay.x + @away * on_clay.y }

pub fn Sight.color(self, on_clay: Vec) -> TestColor {
  pixel = @pixel(on_clay)
  @tab.color_at(@canvas, pixel.x, pixel.y)
}

// Points that are spread evenly over the clay, as a sunflower's seeds are.
pub fn scattered(count: Int) -> List<Vec> {
  List.filled_by(
    count,
    i => plane.at_angle(F64(i) * 2.39996) * (0.29 * (F64(i) / F64(count)).sqrt()),
  )
}
