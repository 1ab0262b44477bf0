// The wet clay that's drawn is the wet clay that a marble slips on, in all three pictures.
import math { tau }
import test_tabs { BrowserTab }
import ../helpers { point_in_room }
import ../rules/clay { Clay }
import ../rules/lessons { Lesson }
import ../rules/plane { Vec, at_angle, vec }
import ./readback { Picture, Sight, Twins, parked, scattered }

with test_tabs

// Wet clay is much less red than firm. On the plate it's greener than any shade of the glaze.
pub fn looks_wet(sight: Sight, picture: Picture, on_clay: Vec) -> Bool {
  color = sight.color(on_clay)
  if picture == :plate { 3 * color.g - 2 * color.r - color.b > 18 } else { color.r - color.g < 48 }
}

// Points 2.5 mm to either side of each smear's edges, along its length and off its ends.
fn edge_points(surface: Clay) -> List<Vec> {
  var points = List<Vec>()
  for smear in surface.smears {
    for distance in [-0.0245, -0.0195, 0.0195, 0.0245] {
      for share in [0.0, 0.5, 1.0] {
        if share > 0.0 and smear.sweep == 0.0 { break }
        points.push(at_angle(smear.from + smear.sweep * share) * (smear.radius + distance))
      }

      for end in [at_angle(smear.from), at_angle(smear.from + smear.sweep)] {
        points.push(end * smear.radius + end.perpendicular() * distance)
      }
    }
  }

  points
}

// A pixel that's on a smear's very edge could go either way.
pub fn is_on_edge(surface: Clay, point: Vec) -> Bool {
  around = List.filled_by(8, i => point + at_angle(F64(i) * tau / 8.0) * 0.002)
  around.any(near => surface.surface_at(near) != surface.surface_at(point))
}

// `fewest` is how many of the points have to be wet, and how many firm.
fn expect_smears_drawn(edit twins: Twins, fewest: Int = 25) {
  // While a marble is on the ramp, there's no dotted line in the way.
  twins.roll(parked)
  twins.freeze()
  surface = twins.model.studio.clay
  points = (edge_points(surface) + scattered(80)).filter(
    point => point.length() < 0.296 and not is_on_edge(surface, point)
  )
  for picture in Picture.all {
    sight = twins.sight(picture)
    shown = points.filter(point => not twins.is_behind_ramp(picture, point))
    wrong =
      shown.filter(point => looks_wet(sight, picture, point) != (surface.surface_at(point) == :wet))
    expect (picture, wrong) == (picture, [])
    expect fewest <= shown.count(point => surface.surface_at(point) == :wet) <= shown.size - fewest
  }
}

test "a lesson's smears are drawn where they're wet, and turn with the wheel" {
  set_time_limit(120s)
  var twins = Twins(:masterpiece)
  twins.kick()
  twins.run(3)
  expect 1.0 < twins.model.studio.wheel.angle < 2.0
  expect_smears_drawn(edit twins)
}

test "the sponge's dabs and arcs are drawn where they're wet, whichever way the wheel turned" {
  set_time_limit(120s)
  var twins = Twins(:free_play)
  twins.toggle_sponge()
  for dab in [vec(-0.2, 0.0), vec(0.0, 0.295), vec(-0.15, -0.21)] { twins.hold_sponge(dab, 0) }

  // One arc is tighter than the sponge is wide, and one crosses the angle 0.
  twins.kick()
  twins.hold_sponge(vec(0.0, -0.01), 3)
  twins.hold_sponge(vec(-0.05, 0.09), 3)
  twins.reverse()
  twins.kick()
  twins.hold_sponge(vec(0.0, -0.17), 4)
  expect twins.model.studio.clay.smears.size == 6
  expect_smears_drawn(edit twins)
}

test "a smear that's alone on the clay is drawn too, however small it is" {
  set_time_limit(120s)
  (dab, is_turning) = each(
    (vec(-0.13, 0.11), false),
    (vec(0.0, -0.295), false),
    (vec(0.0, 0.0), false),
    (vec(0.0, 0.0), true),
  )
  var twins = Twins(:free_play)
  twins.toggle_sponge()
  if is_turning { twins.kick() }
  twins.hold_sponge(dab, 1)
  expect twins.model.studio.clay.smears.size == 1
  expect_smears_drawn(edit twins, fewest: 3)
}

// On a still wheel, each of these 169 dabs is a smear of its own. A step of the pointer is slow on
// a large screen, so the window is shrunk meanwhile.
fn use_up_sponge(tab: BrowserTab) {
  tab.resize(360, 640)
  point_in_room(tab, vec(0.08, 0.0))
  tab.pointer_down()
  for i in 0..169 {
    point_in_room(tab, at_angle(F64(i) * tau / 13.0) * (0.08 + 0.01 * F64(i / 13)))
  }

  tab.pointer_up()
  tab.resize(1280, 900)
}

test "a ring stays wet while the sponge is used up, and the sponge is dry until Start over" {
  set_time_limit(240s)
  var twins = Twins(:free_play)
  for _ in 0..3 { twins.kick() }
  twins.run(4)
  expect helpers.rpm(twins.tab) == 70
  twins.toggle_sponge()
  twins.hold_sponge(vec(0.0, 0.27), 6)
  expect helpers.coach(twins.tab) == "Hold the sponge on the clay to wet it."
  twins.reverse()
  use_up_sponge(twins.tab)
  twins.roll(parked)
  twins.freeze()
  ring = List.filled_by(24, i => at_angle(F64(i) * tau / 24.0) * 0.27)
  for picture in Picture.all {
    sight = twins.sight(picture)
    shown = ring.filter(point => not twins.is_behind_ramp(picture, point))
    expect (picture, shown.filter(point => not looks_wet(sight, picture, point))) == (picture, [])
  }

  twins.tab.press("escape")
  expect helpers.coach(twins.tab) == "The sponge is dry. Start over for fresh clay."
  twins.toggle_sponge()
  expect not helpers.coach(twins.tab).contains("sponge")

  twins.tab.click("Start over")
  twins.model = Lesson.free_play.start()
  twins.toggle_sponge()
  expect helpers.coach(twins.tab) == "Hold the sponge on the clay to wet it."
  twins.hold_sponge(vec(-0.1, 0.1), 1)
  expect looks_wet(twins.sight(:ride), :ride, vec(-0.1, 0.1))
  expect not looks_wet(twins.sight(:ride), :ride, vec(0.0, 0.27))
}
