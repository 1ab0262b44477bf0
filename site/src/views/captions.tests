import test_tabs { becomes_true, wait }
import ../helpers { coach, news, open_game, spin_to }

with test_tabs

test "a player who does as the coach says gets what it promised" {
  set_time_limit(120s)
  tab = open_game()
  expect coach(tab) == "Kick the wheel to set it spinning."
  spin_to(tab, 21)
  expect coach(tab) == "Kick again. A faster wheel makes tighter loops."
  spin_to(tab, 66)
  expect coach(tab) == "This would make 2 loops, then hit the floor."
  expect becomes_true(5s, () => coach(tab) == "Roll now: 1 loop, then the Cobalt cup!")
  tab.click("Roll")
  expect becomes_true(10s, () => news(tab) != "")
  expect news(tab) == "Marble 1 made 1 loop and landed in the Cobalt cup."
}

test "on a slow wheel, the marble misses, or reaches the cup without its loop" {
  set_time_limit(120s)
  tab = open_game()
  spin_to(tab, 48)
  expect coach(tab) == "This would reach the Cobalt cup, but with no loops."
  tab.click("Roll")
  wait(4s)
  expect news(tab) == "Marble 1 made no loops, but the Cobalt cup asks for 1."
  tab.click("Brake")
  wait(1s)
  tab.click("Roll")
  wait(4s)
  expect news(tab) == "Marble 2 made no loops and fell on the floor."
}

test "a short line doesn't give away where the marble will end" {
  tab = open_game()
  helpers.choose_lesson(tab, 3)
  tab.click("Hint")
  spin_to(tab, 69)
  expect coach(tab) == "Where the line ends, you’re on your own."
  tab.click("Roll")
  expect news(tab) == ""
}

test "the coach says that a marble is waiting, even if it's the last or the sponge is taken" {
  set_time_limit(120s)
  tab = open_game()
  tab.click("Free play")
  helpers.set_ramp(tab, 90, 35, 90, 200)
  helpers.roll_several(tab, 10)

  // The eleventh marble circles on the spot, where the twelfth is going to land.
  helpers.set_ramp(tab, 0, 5, 270, 18)
  spin_to(tab, 90)
  tab.click("Roll")
  wait(700ms)
  tab.type("Reach", "0")
  tab.click("Roll")
  wait(1s)
  expect coach(tab) == "Waiting for a clear spot."
  tab.click("Wet sponge")
  expect coach(tab) == "Waiting for a clear spot."
}

test "a marble that won't leave is flicked to the floor, and the page says so" {
  set_time_limit(120s)
  tab = open_game()
  tab.set_frame_rate(5)

  // This puts it down in the very middle of its own circle.
  helpers.set_ramp(tab, 0, 5, 270, 18)
  spin_to(tab, 90)
  tab.click("Roll")
  wait(29s)
  expect news(tab) == ""
  wait(3s)
  expect news(tab) == "Marble 1 stayed for 30 seconds, so it was flicked to the floor."
}
