import test_tabs { css, wait }
import ./helpers { choose_lesson, color_in_room, is_blue, open_game, pixel_of, room, rpm }
import ./rules/plane { vec }

with test_tabs

test "kicks speed the wheel up, the brake slows it, and then it coasts" {
  tab = open_game()
  expect rpm(tab) == 0
  for _ in 0..3 { tab.click("Kick") }
  wait(1200ms)
  expect 68 <= rpm(tab) <= 70
  tab.click("Brake")
  wait(1s)
  expect 57 <= rpm(tab) <= 59
  wait(5s)
  expect 43 <= rpm(tab) <= 46
}

test "on a still wheel, a marble is drawn rolling straight on from the ramp" {
  tab = open_game()
  expect not is_blue(color_in_room(tab, vec(-0.075, 0.0), height: 0.0135))
  tab.click("Roll")
  expect tab.is_disabled("Roll")

  // It lands 120 mm right of the axis after 0.6 s, and rolls left at nearly 190 mm a second.
  wait(1700ms)
  expect is_blue(color_in_room(tab, vec(-0.075, 0.0), height: 0.0135))
  expect tab.is_enabled("Roll")
}

test "on a phone, nothing spills sideways, and the wheel and the pedals are on the screen together" {
  tab = open_game()
  tab.resize(360, 640)
  tab.click("Start over")
  wait(1s)
  expect tab.bounding_box(css("header")).y == 0.0
  for lesson in [8, 9] {
    choose_lesson(tab, lesson)
    expect not tab.overflows_horizontally(css("html"))
    roll = tab.bounding_box("Roll")
    expect tab.bounding_box(room).y >= 0.0 and roll.y + roll.height <= 640.0
  }
}

test "on a phone on its side, the wheel is large and the pedals are on the screen with it" {
  (width, height) = each((800, 390), (667, 375))
  tab = open_game()
  tab.resize(width, height)
  choose_lesson(tab, 8)
  wait(1s)
  expect pixel_of(tab, vec(0.3, 0.0)).x - pixel_of(tab, vec(-0.3, 0.0)).x >= 220.0
  for pedal in ["Kick", "Roll"] {
    box = tab.bounding_box(pedal)
    expect box.y + box.height <= F64(height)
  }
}

test "pressing things at random never breaks the page" {
  set_time_limit(180s)
  tab = open_game()
  tab.run_random_steps(80)
}
