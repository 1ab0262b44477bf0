import test_tabs { BrowserTab, css, role, wait }
import ../helpers {
  coach, color_in_room, news, open_game, point_in_room, ramp_settings, rpm, set_ramp, spin_to,
  tally,
}
import ../rules/plane { Vec, vec }

with test_tabs

fn open_free_play() -> BrowserTab {
  tab = open_game()
  tab.click("Free play")
  tab
}

// Wet clay is much darker than firm.
fn is_wet(tab: BrowserTab, point: Vec) -> Bool { color_in_room(tab, point).r < 135 }

test "a sponge that's held on the spinning wheel wets a ring, and leaves the ramp alone" {
  set_time_limit(120s)
  tab = open_free_play()
  spin_to(tab, 65)
  tab.click("Wet sponge")
  point_in_room(tab, vec(0.0, 0.2))
  tab.pointer_down()
  wait(1500ms)
  tab.pointer_up()
  point_in_room(tab, vec(0.0, 0.1))
  wait(1s)
  expect is_wet(tab, vec(-0.2, 0.0)) and is_wet(tab, vec(0.0, 0.2))
  expect not is_wet(tab, vec(0.0, 0.27)) and not is_wet(tab, vec(0.0, 0.02))
  expect ramp_settings(tab) == ["270°", "19 cm/s", "90°", "120 mm"]
}

test "the sponge can't be carried into a lesson" {
  tab = open_free_play()
  tab.click("Wet sponge")
  point_in_room(tab, vec(0.0, 0.2))
  tab.pointer_down()
  tab.press_in("Free play", "home")
  point_in_room(tab, vec(0.0, 0.15))
  wait(500ms)
  expect tab.texts(css("h2")) == ["First circle"]
  expect not is_wet(tab, vec(0.0, 0.2)) and not is_wet(tab, vec(0.0, 0.15))
}

test "on a still wheel, a tilt takes a slow marble downhill" {
  set_time_limit(120s)
  tab = open_free_play()
  set_ramp(tab, 90, 5, 0, 0)
  tab.type("Tilt", "5")
  tab.type("Downhill", "270")
  expect tab.texts(css("#wheel .amount")) == ["0.5°", "270°"]
  tab.click("Roll")
  wait(6s)
  expect news(tab) == "Marble 1 made no loops and landed in the Ivory cup."
}

test "reversing the wheel stops it, and then sends a marble out on the other side" {
  set_time_limit(120s)
  tab = open_free_play()
  set_ramp(tab, 0, 22, 180, 120)
  spin_to(tab, 60)
  expect coach(tab) == "Roll now: no loops, then the Ivory cup!"
  tab.click("Reverse")
  expect rpm(tab) == 0
  spin_to(tab, 60)
  expect coach(tab) == "Roll now: no loops, then the Celadon cup!"
}

test "free play is never lost" {
  set_time_limit(120s)
  tab = open_free_play()
  for _ in 0..12 {
    tab.click("Roll")
    wait(700ms)
  }

  wait(5s)
  expect tally(tab) == "0 in hand · 12 in cups" and not tab.is_visible(role(:dialog))
  expect coach(tab) == "That was the last marble."
}
