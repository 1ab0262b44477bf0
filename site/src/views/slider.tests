import test_tabs { BrowserTab, css, wait }
import ../helpers { chosen_cup, news, open_free_play, ramp_settings }
import ../picture/readback { Twins }
import ../rules/lessons { first_ramp }
import ../rules/plane { Vec, vec }

with test_tabs

// Where in the window a thumb is, when it's `share` of the way along its slider.
fn thumb_of(tab: BrowserTab, slider: Str, share: F64) -> Vec {
  box = tab.bounding_box(slider)
  vec(box.x + 8.0 + (box.width - 16.0) * share, box.y + box.height / 2.0)
}

// A step can't name what's behind a dialog, so this measures from whatever is in front.
fn point_in_window(tab: BrowserTab, at: Vec) {
  front = css(if tab.count(css("dialog")) > 0 { "dialog" } else { "main" })
  box = tab.bounding_box(front)
  tab.point_at(front, at.x - box.x, at.y - box.y)
}

test "Place, held as Look back opens, leaves its cup to catch the marble, and then works again" {
  set_time_limit(180s)
  var twins = Twins(:free_play)
  tab = twins.tab
  twins.roll(first_ramp)
  twins.run_to_the_end()
  tab.type("Cup", "Plum")
  twins.spin_to_70()
  twins.roll(first_ramp)
  twins.run(8)
  thumb = thumb_of(tab, "Place", 210.0 / 359.0)
  point_in_window(tab, thumb)
  tab.pointer_down()
  tab.press("l")
  point_in_window(tab, thumb + vec(12.0, 0.0))
  tab.pointer_up()
  tab.press("escape")
  expect chosen_cup(tab) == "plum 210°" and tab.value("Place") == "210"
  wait(10s)
  expect news(tab) == "Marble 2 made 2 loops and landed in the Plum cup."

  point_in_window(tab, thumb)
  tab.pointer_down()
  point_in_window(tab, thumb + vec(12.0, 0.0))
  expect chosen_cup(tab) == "plum 243°"
}

test "How to play ends a slider's drag, even if it's closed before the button is let go" {
  tab = open_free_play()
  tilt = thumb_of(tab, "Tilt", 0.0)
  point_in_window(tab, tilt)
  tab.pointer_down()
  tab.press("?")
  point_in_window(tab, tilt + vec(20.0, 0.0))
  tab.pointer_up()
  tab.press("escape")
  expect tab.texts(css("#wheel .amount"))[0] == "level" and tab.value("Tilt") == "0"

  aim = thumb_of(tab, "Aim", 270.0 / 359.0)
  point_in_window(tab, aim)
  tab.pointer_down()
  tab.press("?")
  point_in_window(tab, aim + vec(20.0, 0.0))
  tab.press("escape")
  point_in_window(tab, aim + vec(40.0, 0.0))
  tab.pointer_up()
  expect ramp_settings(tab)[0] == "270°" and tab.value("Aim") == "270"
}
