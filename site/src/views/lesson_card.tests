import test_tabs { css, wait }
import ../helpers {
  choose_lesson, color_in_room, cups, is_blue, news, open_game, ramp_settings, rpm, set_ramp,
  spin_to, tally,
}
import ../rules/plane { vec }

with test_tabs

test "the cups and the tally follow each marble" {
  set_time_limit(120s)
  tab = open_game()
  choose_lesson(tab, 2)
  expect tab.texts(css("h2")) == ["A quarter turn"]
  expect cups(tab) == ["Cobalt: 1 loop", "Celadon: 1 loop", "Honey: 2 loops"]
  expect tally(tab) == "9 in hand"

  // On a still wheel, one goes straight to the floor and another straight into the Honey cup.
  tab.click("Roll")
  wait(4s)
  set_ramp(tab, 150, 30, 0, 0)
  tab.click("Roll")
  expect tally(tab) == "7 in hand · 1 rolling · 1 on the floor"
  wait(3s)
  expect cups(tab)[2] == "Honey: 2 loops"

  set_ramp(tab, 120, 15, 125, 200)
  spin_to(tab, 81)
  tab.click("Roll")
  wait(10s)
  expect cups(tab) == ["Cobalt: 1 loop", "Celadon: filled", "Honey: 2 loops"]
  expect tally(tab) == "6 in hand · 2 in cups · 1 on the floor"

  spin_to(tab, 81)
  expect helpers.coach(tab) == "This would reach the Celadon cup again."
}

test "a marble that's been rolled sets its shot up again" {
  set_time_limit(120s)
  tab = open_game()
  set_ramp(tab, 10, 12, 200, 50)
  spin_to(tab, 40)
  tab.click("Roll")
  set_ramp(tab, 300, 30, 0, 0)
  wait(2s)
  tab.click("Set up marble 1 again")
  expect ramp_settings(tab) == ["10°", "12 cm/s", "200°", "50 mm"]
  expect tab.is_visible("Roll at 40")
}

test "starting over in mid-roll wipes the clay and stops the wheel, but keeps the ramp" {
  set_time_limit(120s)
  tab = open_game()
  set_ramp(tab, 270, 10, 90, 100)
  tab.click("Roll")
  wait(3s)
  expect is_blue(color_in_room(tab, vec(0.0, 0.0)))
  tab.click("Kick")
  tab.click("Start over")
  tab.type("Aim", "0")
  wait(5s)
  expect color_in_room(tab, vec(0.0, 0.0)).b < 100
  expect tally(tab) == "7 in hand" and rpm(tab) == 0 and news(tab) == ""
  expect ramp_settings(tab) == ["0°", "10 cm/s", "90°", "100 mm"]
}

test "starting over after a hint puts the ramp back, and the next time leaves it alone" {
  tab = open_game()
  choose_lesson(tab, 4)
  tab.click("Hint")
  expect ramp_settings(tab) == ["320°", "29 cm/s", "260°", "200 mm"]
  expect tab.count(css(".gauge .mark")) == 1
  tab.click("Start over")
  expect ramp_settings(tab) == ["270°", "19 cm/s", "90°", "120 mm"]
  expect tab.count(css(".gauge .mark")) == 0

  tab.type("Aim", "100")
  tab.click("Start over")
  expect ramp_settings(tab) == ["100°", "19 cm/s", "90°", "120 mm"]
}

test "pressing the open lesson's tab doesn't spoil the round" {
  tab = open_game()
  tab.click("Roll")
  choose_lesson(tab, 1)
  expect tally(tab) == "6 in hand · 1 rolling"
}
