import test_tabs { BrowserTab, css, open_blank_tab, open_tab, role, wait }
import ../helpers { first_settings, point_in_room, ramp_settings, rpm, tally }
import ../rules/plane { vec }

with test_tabs

// How many of a row of pixels across the small view have a track on them.
fn track_pixels(tab: BrowserTab) -> Int {
  box = tab.bounding_box(css("#clay"))
  var count = 0
  for x in 20..120 {
    if tab.color_at(css("#clay"), F64(x), box.height / 2.0).g > 150 { count += 1 }
  }

  count
}

test "the demo draws tracks by itself, and nothing of it is carried into the first lesson" {
  set_time_limit(120s)
  tab = open_tab("/")
  tab.set_frame_rate(4)
  wait(500ms)
  at_first = track_pixels(tab)
  point_in_room(tab, vec(0.0, 0.1))
  tab.pointer_down()
  tab.pointer_up()
  tab.press("d")
  wait(12s)
  expect 0 < at_first < track_pixels(tab)

  tab.click("Take the wheel")
  wait(2s)
  expect track_pixels(tab) == 0 and rpm(tab) == 0 and tally(tab) == "7 in hand"
  expect ramp_settings(tab) == first_settings
  expect not tab.is_visible(role(:dialog))
}

test "for someone who has asked for less motion, the demo holds still but the game doesn't" {
  tab = open_blank_tab()
  tab.set_reduced_motion(true)
  tab.visit("/")
  tab.set_frame_rate(4)
  wait(500ms)
  at_first = track_pixels(tab)
  wait(5s)
  expect 0 < at_first == track_pixels(tab)

  tab.click("Free play")
  tab.click("Kick")
  wait(2s)
  expect rpm(tab) > 15
}

test "saved progress that can't be read is treated as none" {
  tab = open_blank_tab()
  tab.store(:local, "progress", `{"best":{"first_circle":99}}`)
  tab.visit("/")
  expect tab.is_visible("Take the wheel")
}
