import test_tabs { BrowserTab, css, role, wait }
import ../helpers {
  choose_lesson, coach, color_in_room, first_settings, news, open_free_play, point_in_room,
  ramp_settings, rpm, set_ramp, spin_to, tally,
}
import ../picture/readback { Twins }
import ../rules/lessons { Lesson, first_ramp }
import ../rules/plane { Vec, vec }
import ../rules/ramp { Ramp }

with test_tabs

// Wet clay is much darker than firm.
fn is_wet(tab: BrowserTab, point: Vec) -> Bool { color_in_room(tab, point).r < 135 }

test "a sponge that's held on the spinning wheel wets a ring, and leaves the ramp alone" {
  set_time_limit(120s)
  tab = open_free_play()
  spin_to(tab, 65)
  tab.click("Wet sponge")
  point_in_room(tab, vec(0.0, 0.2))
  tab.pointer_down()
  wait(1500ms)
  tab.pointer_up()
  point_in_room(tab, vec(0.0, 0.1))
  wait(1s)
  expect is_wet(tab, vec(-0.2, 0.0)) and is_wet(tab, vec(0.0, 0.2))
  expect not is_wet(tab, vec(0.0, 0.27)) and not is_wet(tab, vec(0.0, 0.02))
  expect ramp_settings(tab) == first_settings
}

test "the clay can be wetted with only a keyboard" {
  set_time_limit(120s)
  tab = open_free_play()
  tab.press_in("Wet sponge", "space")
  tab.type("Sponge around", "270")
  tab.type("Sponge reach", "200")
  for _ in 0..2 { tab.press_in("Hold it on the clay", "space") }
  wait(200ms)
  expect is_wet(tab, vec(-0.2, 0.01)) and not is_wet(tab, vec(0.0, 0.2))

  // Held on the spinning wheel it wets a ring, and once it's lifted it wets no more.
  spin_to(tab, 65)
  tab.press_in("Hold it on the clay", "space")
  wait(1500ms)
  tab.press("space")
  tab.type("Sponge reach", "270")
  wait(1500ms)
  expect is_wet(tab, vec(0.0, 0.2)) and is_wet(tab, vec(0.0, -0.2))
  expect not is_wet(tab, vec(0.0, 0.27))
}

test "a ring shows where the sponge's sliders point, and a held sponge follows them" {
  tab = open_free_play()
  tab.press_in("Wet sponge", "space")
  tab.press_in("Sponge around", "home")
  wait(200ms)
  on_ring = vec(0.022, 0.15)
  expect color_in_room(tab, on_ring).b > 200 and not is_wet(tab, vec(0.0, 0.15))

  tab.press_in("Hold it on the clay", "space")
  tab.press_in("Sponge reach", "end")
  wait(200ms)
  expect color_in_room(tab, on_ring).b < 120
  expect is_wet(tab, vec(0.0, 0.15)) and is_wet(tab, vec(0.0, 0.275))

  // Putting the sponge away lifts it.
  tab.press_in("Wet sponge", "space")
  tab.press("k")
  wait(1s)
  expect color_in_room(tab, vec(0.022, 0.28)).b < 120
  expect not is_wet(tab, vec(0.0, 0.275)) and not is_wet(tab, vec(-0.1, 0.256))
}

test "the sponge can't be carried into a lesson" {
  tab = open_free_play()
  tab.click("Wet sponge")
  point_in_room(tab, vec(0.0, 0.2))
  tab.pointer_down()
  tab.press_in("Free play", "home")
  point_in_room(tab, vec(0.0, 0.15))
  wait(500ms)
  expect tab.texts(css("h2")) == ["First circle"]
  expect not is_wet(tab, vec(0.0, 0.2)) and not is_wet(tab, vec(0.0, 0.15))
}

test "Look back lifts a sponge that the mouse holds, which stays taken" {
  set_time_limit(120s)
  tab = open_free_play()
  tab.click("Roll")
  wait(4s)
  tab.click("Wet sponge")
  point_in_room(tab, vec(0.0, 0.2))
  tab.pointer_down()
  tab.press("l")
  expect tab.is_visible(role(:dialog, "Look back"))
  tab.press("escape")
  point_in_room(tab, vec(0.0, -0.2))
  tab.pointer_up()
  wait(200ms)
  expect is_wet(tab, vec(0.0, 0.2)) and not is_wet(tab, vec(0.0, -0.2))
  expect tab.attribute("Wet sponge", "aria-pressed") == "true"
  expect tab.attribute("Hold it on the clay", "aria-pressed") == "false"
}

test "the sponge's sliders start afresh, and Start over undoes all but Slow motion" {
  set_time_limit(120s)
  tab = open_free_play()
  tab.click("Wet sponge")
  tab.type("Sponge around", "90")
  tab.type("Sponge reach", "200")
  for _ in 0..2 { tab.click("Wet sponge") }
  expect ["Sponge around", "Sponge reach"].map(label => tab.attribute(label, "aria-valuetext"))
    == ["270°", "150 mm"]

  tab.type("Tilt", "3")
  tab.type("Downhill", "90")
  tab.click("Reverse")
  tab.press("m")
  tab.click("Start over")
  expect tab.attribute("Wet sponge", "aria-pressed") == "false"
  expect tab.texts(css("#wheel .amount")) == ["level", "180°"]
  expect tab.attribute("Slow motion", "aria-pressed") == "true"

  tab.press("m")
  helpers.roll_at(tab, 70)
  expect news(tab) == "Marble 1 made 2 loops and landed in the Plum cup."
}

test "the first dab of the sponge on a still wheel shows" {
  tab = open_free_play()
  tab.click("Wet sponge")
  point_in_room(tab, vec(0.0, 0.2))
  tab.pointer_down()
  tab.pointer_up()
  wait(200ms)
  expect is_wet(tab, vec(0.01, 0.2))
}

test "on a still wheel, a tilt takes a slow marble downhill" {
  set_time_limit(120s)
  tab = open_free_play()
  set_ramp(tab, 90, 5, 0, 0)
  tab.type("Tilt", "5")
  tab.type("Downhill", "270")
  expect tab.texts(css("#wheel .amount")) == ["0.5°", "270°"]
  tab.click("Roll")
  wait(6s)
  expect news(tab) == "Marble 1 made no loops and landed in the Ivory cup."
}

test "reversing the wheel stops it, and then sends a marble out on the other side" {
  set_time_limit(120s)
  tab = open_free_play()
  set_ramp(tab, 0, 22, 180, 120)
  spin_to(tab, 60)
  expect coach(tab) == "Roll now: no loops, then the Ivory cup!"
  tab.click("Reverse")
  expect rpm(tab) == 0
  spin_to(tab, 60)
  expect coach(tab) == "Roll now: no loops, then the Celadon cup!"
}

test "free play is never lost" {
  set_time_limit(120s)
  tab = open_free_play()
  helpers.roll_several(tab, 12)
  wait(5s)
  expect tally(tab) == "0 in hand · 12 in cups" and not tab.is_visible(role(:dialog))
  expect coach(tab) == "That was the last marble."
}

test "a track is a fine line over firm clay, and a broad smudge where the marble slipped" {
  set_time_limit(120s)
  var twins = Twins(:free_play, is_sharp: false)
  tab = twins.tab
  twins.toggle_sponge()
  twins.hold_sponge(vec(-0.1, 0.0), 0)

  // Nothing makes a marble slip on a still wheel, even where it's wet.
  twins.roll(first_ramp)
  twins.run_to_the_end()
  twins.freeze()
  plate = twins.sight(:plate)
  expect plate.color(vec(-0.1, 0.0)).g > 200 and plate.color(vec(-0.1, 0.003)).g < 110

  // This one lands in a wet ring on a spinning wheel.
  tab.press("escape")
  choose_lesson(tab, 6)
  tab.click("Leave")
  twins = Twins { tab, model: Lesson.wet_ring.start() }
  for _ in 0..2 { twins.kick() }
  twins.roll(Ramp { around: 90, reach: 170, aim: 0, speed: 10 })
  twins.run(8)
  twins.freeze()
  mark = twins.model.marbles[0].track[20]
  expect mark.contact == :slipping
  for outward in [-0.0025, 0.0, 0.0025] {
    expect 120 < twins.sight(:plate).color(mark.on_clay * (1.0 + outward / 0.17)).g < 180
  }
}

test "the dial on the floor points downhill" {
  tab = open_free_play()
  tab.type("Tilt", "3")
  tab.type("Downhill", "90")
  wait(200ms)

  // The arrow's barbs are at its right end.
  expect color_in_room(tab, vec(-0.39 + 0.014, -0.27 + 0.01), height: -0.095).r > 200
  expect color_in_room(tab, vec(-0.39 - 0.014, -0.27 + 0.01), height: -0.095).r < 100
}
