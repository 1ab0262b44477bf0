import test_tabs { becomes_true, css, role, wait }
import ../helpers { open_game, ramp_settings, rpm, spin_to, tally }

with test_tabs

test "every key in the help does what it says" {
  tab = open_game()
  for key in ["d", "d", "a", "w", "w", "w", "s"] { tab.press(key) }
  expect ramp_settings(tab) == ["273°", "21 cm/s", "90°", "120 mm"]
  for key in ["k", "k", "r"] { tab.press(key) }
  wait(1s)
  expect rpm(tab) == 46 and tally(tab) == "6 in hand · 1 rolling"
  tab.press("b")
  wait(1s)
  expect rpm(tab) == 36
}

test "the keys go on working after Roll has been clicked, though that disables it" {
  tab = open_game()
  tab.click("Roll")
  tab.press("k")
  wait(1s)
  expect rpm(tab) == 23
}

test "holding R rolls just one marble" {
  tab = open_game()
  tab.key_down("r")
  wait(1s)
  tab.key_repeat("r")
  expect tally(tab) == "6 in hand · 1 rolling"
}

test "slow motion takes about three times as long" {
  tab = open_game()
  tab.press("m")
  expect tab.attribute("Slow motion", "aria-pressed") == "true"
  tab.click("Roll")
  wait(1500ms)
  expect tab.is_disabled("Roll")
  wait(500ms)
  expect tab.is_enabled("Roll")
}

test "while the help is open, the wheel waits and the keys do nothing" {
  tab = open_game()
  spin_to(tab, 40)
  tab.press("?")
  expect tab.is_visible(role(:dialog, "How to play"))
  for key in ["k", "r"] { tab.press(key) }
  wait(2s)
  tab.press("escape")
  wait(200ms)
  expect 39 <= rpm(tab) <= 40 and tally(tab) == "7 in hand"
}

test "a plate that's due while the help is open is shown afterward" {
  set_time_limit(120s)
  tab = open_game()
  spin_to(tab, 60)
  tab.click("Roll")
  expect becomes_true(10s, () => tally(tab) == "6 in hand · 1 in a cup")
  tab.click("How to play")
  wait(2s)
  expect tab.texts(css("dialog h2")) == ["How to play"]
  tab.click("Back to the wheel")
  wait(200ms)
  expect tab.is_visible(role(:dialog, "Your plate"))
}
