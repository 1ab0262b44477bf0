import test_tabs { BrowserTab, becomes_true, css, role, wait }
import ../helpers {
  choose_lesson, cups, first_settings, news, open_game, ramp_settings, roll_and_wait, roll_at,
  roll_several, set_ramp, tally,
}
import ../pointing { finger, middle_of, mouse }
import ../rules/plane { Vec, vec }
import ../state/keys { Key }

with test_tabs

fn summary(tab: BrowserTab) -> List<Text> {
  wait(1500ms)
  [tab.attribute(css("dialog .stars"), "aria-label") else "no stars"] + tab.texts(css("dialog p"))
}

fn first_lessons_stars(tab: BrowserTab) -> Text? {
  tab.attribute(css("[role=tab]:first-child .stars"), "aria-label")
}

test "a win earns stars, which outlast a reload and a worse win" {
  set_time_limit(120s)
  tab = open_game()
  expect first_lessons_stars(tab) == "0 of 3 stars"

  // A hint in an earlier round isn't held against this one.
  tab.click("Hint")
  tab.click("Start over")
  roll_and_wait(tab)
  roll_at(tab, 60)
  expect summary(tab) == ["3 of 3 stars", "You filled 1 cup with 2 marbles."]
  wait(1s)
  tab.click("Next: A quarter turn")
  expect tab.texts(css("h2")) == ["A quarter turn"]

  choose_lesson(tab, 1)
  roll_and_wait(tab, count: 4)
  roll_at(tab, 60)
  expect summary(tab)[0] == "1 of 3 stars"
  tab.reload()
  tab.click("Carry on: A quarter turn")
  expect first_lessons_stars(tab) == "3 of 3 stars"
}

test "marbles that miss while the winner is still rolling cost stars" {
  set_time_limit(120s)
  tab = open_game()
  tab.set_frame_rate(4)
  for _ in 0..4 { tab.click("Kick") }
  tab.click("Roll")

  // The first marble circles for 14 seconds, and these go straight off the edge.
  set_ramp(tab, 90, 35, 90, 200)
  wait(1s)
  roll_several(tab, 6)
  wait(3s)
  expect tally(tab) == "0 in hand · 1 rolling · 6 on the floor"
  expect becomes_true(20s, () => cups(tab) == ["Cobalt: filled"])
  expect summary(tab) == [
    "1 of 3 stars",
    "You filled 1 cup with 7 marbles. For three stars, take no hint and miss no more than once.",
  ]
}

test "following the hints wins a lesson, but not with three stars" {
  set_time_limit(120s)
  tab = open_game()
  choose_lesson(tab, 3)
  tab.click("Hint")
  expect ramp_settings(tab) == ["30°", "19 cm/s", "5°", "200 mm"] and tab.is_visible("Roll at 69")
  expect news(tab).starts_with("The ramp is set for the Cobalt cup.")
  roll_at(tab, 69)
  expect cups(tab) == ["Cobalt: filled", "Celadon: 2 loops"]

  tab.click("Hint")
  expect tab.is_visible("Roll at 79")
  roll_at(tab, 79)
  expect summary(tab) == [
    "2 of 3 stars",
    "You filled 2 cups with 2 marbles. For three stars, take no hint and miss no more than once.",
  ]

  // A spare marble doesn't end the round a second time, and isn't counted against the player.
  tab.press("escape")
  roll_at(tab, 79)
  wait(2s)
  expect not tab.is_visible(role(:dialog))
  tab.click("Fire a plate")
  expect summary(tab)[1].starts_with("You filled 2 cups with 2 marbles.")
}

test "the last lesson is carried on with and leads to free play, and then none is left to offer" {
  set_time_limit(240s)
  tab = test_tabs.open_blank_tab()
  tab.store(
    :local,
    "progress",
    `{"best":{"first_circle":3,"quarter_turn":2,"by_eye":1,"long_way":3,"off_level":2,"wet_ring":1,"left_foot":3}}`,
  )
  tab.set_frame_rate(10)
  tab.visit("/")
  tab.click("Carry on: Masterpiece")
  for speed in [83, 59, 72, 79] {
    tab.click("Hint")
    expect tab.is_visible("Roll at {speed}")
    roll_at(tab, speed)
  }

  expect summary(tab) == [
    "2 of 3 stars",
    "You filled 4 cups with 4 marbles. For three stars, take no hint and miss no more than once.",
  ]
  wait(1s)
  tab.click("Next: Free play")
  expect tab.texts(css("h2")) == ["Free play"] and tally(tab) == "12 in hand"
  tab.reload()
  expect tab.is_visible("Take the wheel")
}

type Restart = at_once | in_mid_drag | after_a_roll | after_a_win | after_a_loss

// Lesson 3's hints are nothing like the ramp that a lesson begins with.
test "however a lesson is begun again, the ramp is kept exactly when no hint was taken" {
  set_time_limit(180s)
  restart = Restart.all[each(0..Restart.all.size)]
  has_hint = each(true, false)
  tab = open_game()
  tab.set_frame_rate(4)
  choose_lesson(tab, 3)
  if has_hint { tab.click("Hint") } else { set_ramp(tab, 30, 19, 5, 200) }
  match restart {
    :at_once => {}
    :in_mid_drag => tab.finger_down(helpers.room, 400.0, 300.0)
    :after_a_roll => {
      roll_and_wait(tab)
      tab.click("Set up marble 1 again")
    }
    :after_a_win => {
      roll_at(tab, 69)
      set_ramp(tab, 175, 22, 135, 200)
      roll_at(tab, 79)
      expect summary(tab)[0] == (if has_hint { "2 of 3 stars" } else { "3 of 3 stars" })
      tab.press("escape")
    }
    :after_a_loss => {
      roll_and_wait(tab, count: 8)
      expect becomes_true(5s, () => tab.is_visible("Out of marbles"))
    }
  }

  before = ramp_settings(tab)
  tab.press_in(if restart == :after_a_loss { "Try again" } else { "Start over" }, "enter")

  // An interrupted drag would put the ramp back as it was before the drag.
  if restart == :in_mid_drag { tab.cancel_touch() }
  expect before != first_settings and tally(tab) == "8 in hand"
  expect ramp_settings(tab) == (if has_hint { first_settings } else { before })
  expect tab.count(css("#marked")) == 0 and news(tab) == ""
}

test "running out of marbles ends the round, and it can be tried again" {
  set_time_limit(120s)
  tab = open_game()
  roll_and_wait(tab, count: 7)
  expect tab.is_disabled("Roll")
  wait(1500ms)
  expect tab.texts(css("dialog p")) == ["You filled 0 of 1 cup. It still makes a fine plate."]
  wait(1s)
  tab.click("Try again")
  expect tally(tab) == "7 in hand" and first_lessons_stars(tab) == "0 of 3 stars"
}

test "leaving just after a win keeps the stars, and brings no dialog into the next lesson" {
  set_time_limit(120s)
  tab = open_game()
  roll_at(tab, 60)
  choose_lesson(tab, 2)
  wait(2s)
  expect not tab.is_visible(role(:dialog)) and first_lessons_stars(tab) == "3 of 3 stars"
}

test "a kick by the space bar, just as the plate appears, doesn't throw the plate away" {
  set_time_limit(120s)
  tab = open_game()
  roll_at(tab, 60)
  tab.focus("Kick")
  expect becomes_true(2s, () => tab.is_visible(role(:dialog, "Your plate")))
  tab.press("space")
  expect tally(tab) == "6 in hand · 1 in a cup" and tab.is_visible(role(:dialog, "Your plate"))
}

test "however a round ends, no key that's used in play does anything to the plate that appears" {
  set_time_limit(120s)
  tab = open_game()
  is_won = each(false, true)
  if is_won { roll_at(tab, 60) } else { roll_and_wait(tab, count: 7) }
  expect becomes_true(2s, () => tab.is_visible(role(:dialog, "Your plate")))
  before = tab.screen()
  for key in ["space", "enter", "left", "right", "up", "down"] + Key.all.map(it => it.keys) {
    tab.press(key)
    expect (key, tab.screen()) == (key, before)
  }

  // The way onward is still there for a keyboard.
  for key in ["tab", "tab", "tab", "enter"] { tab.press(key) }
  expect tally(tab) == (if is_won { "9 in hand" } else { "7 in hand" })
}

fn is_plate_open(tab: BrowserTab) -> Bool { tab.is_visible(role(:dialog, "Your plate")) }

fn wait_for_plate(tab: BrowserTab) {
  expect not is_plate_open(tab) and becomes_true(5s, () => is_plate_open(tab))
}

test "on a phone, taps that were meant for a pedal don't wipe a round that has just been won" {
  set_time_limit(120s)
  (width, height, pedal) = each((360, 640, "Kick"), (412, 780, "Kick"), (667, 375, "Roll"))
  tab = open_game()
  tab.resize(width, height)
  roll_at(tab, 60)
  place = middle_of(tab.bounding_box(pedal))
  wait_for_plate(tab)
  for pause in [200ms, 350ms, 350ms] {
    wait(pause)
    finger.press(tab, place)
    finger.let_go(tab)
    expect is_plate_open(tab)
  }

  expect tab.texts(css("dialog p")) == ["You filled 1 cup with 1 marble."]
  wait(300ms)
  tab.tap("Next: A quarter turn")
  expect tab.texts(css("h2")) == ["A quarter turn"]
}

test "a lost round's plate ignores an early click but not Escape, and a fired one takes a click" {
  set_time_limit(120s)
  tab = open_game()
  tab.set_frame_rate(4)
  roll_and_wait(tab, count: 7)
  expect tally(tab) == "0 in hand · 7 on the floor"
  wait_for_plate(tab)
  wait(500ms)
  tab.click("Try again")
  expect is_plate_open(tab)
  tab.press("escape")
  expect not is_plate_open(tab) and tally(tab) == "0 in hand · 7 on the floor"

  tab.click("Fire a plate")
  wait(200ms)
  tab.click("Try again")
  expect tally(tab) == "7 in hand"
}

// A press that moved the focus would leave a button under the next Space.
fn expect_untouched(tab: BrowserTab) {
  expect is_plate_open(tab) and tab.is_focused(css("dialog .summary"))
  expect tab.downloads().is_empty()
}

// Every button, the picture, and a corner of the screen that's outside the plate.
fn places_to_press(tab: BrowserTab) -> List<Vec> {
  tab.bounding_boxes(css("dialog button, dialog canvas")).map(middle_of) + [vec(3.0, 3.0)]
}

// A plate that's due waits for a dialog, so Escape opens it at a moment that's known exactly.
test "no press that begins in a plate's first second does anything, and one that's later does" {
  set_time_limit(240s)
  (is_won, pointer, key, last) = each(
    (true, finger, "?", 3),
    (true, mouse, "l", 4),
    (false, finger, "l", 4),
    (false, mouse, "?", 1),
  )
  tab = open_game()
  tab.set_frame_rate(4)
  if pointer == :finger { tab.resize(360, 640) }
  if is_won { roll_at(tab, 60) } else { roll_and_wait(tab, count: 7) }
  expect tally(tab)
    == (if is_won { "6 in hand · 1 in a cup" } else { "0 in hand · 7 on the floor" })
  tab.press(key)
  wait(2s)
  tab.press("escape")
  places = places_to_press(tab)
  expect places.size == 5
  for pause in [0ms, 600ms, 390ms] {
    wait(pause)
    for place in places {
      pointer.press(tab, place)
      pointer.let_go(tab)
      expect_untouched(tab)
    }
  }

  pointer.press(tab, places[last])
  wait(20ms)
  pointer.let_go(tab)
  expect_untouched(tab)

  pointer.press(tab, places[last])
  pointer.let_go(tab)
  expect not is_plate_open(tab)
}

test "a finger that was already on a pedal does nothing to the plate when it's lifted" {
  set_time_limit(120s)
  tab = open_game()
  tab.resize(360, 640)
  roll_at(tab, 60)
  box = tab.bounding_box("Kick")
  tab.finger_down("Kick", box.width / 2.0, box.height / 2.0)
  wait_for_plate(tab)
  wait(1100ms)
  tab.finger_up()
  expect_untouched(tab)
}

test "a plate that's fired just before it's due takes a click at once, and after it was due" {
  set_time_limit(120s)
  tab = open_game()
  tab.set_frame_rate(4)
  roll_at(tab, 60)
  tab.click("Fire a plate")
  wait(each(0ms, 1400ms))
  tab.click("Back to the wheel")
  wait(2s)
  expect not is_plate_open(tab)
}

test "the plate has the tracks on it, and is saved as a picture" {
  set_time_limit(120s)
  tab = open_game()
  expect tab.is_disabled("Fire a plate")
  roll_and_wait(tab)
  tab.click("Fire a plate")
  wait(2s)
  expect tab.texts(css("dialog p")) == ["These are the tracks of 1 marble."]

  // The wheel was still, so the track runs straight through the middle, from right to left.
  half = tab.bounding_box(css("#plate")).width / 2.0
  expect tab.color_at(css("#plate"), half * 0.5, half).g > 200
  expect tab.color_at(css("#plate"), half * 1.6, half).g < 100

  tab.click("Save picture")
  expect becomes_true(5s, () => tab.downloads().size == 1)
  expect tab.downloads()[0].name == "plate.png" and tab.downloads()[0].body[1..4] == "PNG".bytes
}
