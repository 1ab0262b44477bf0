import test_tabs { css, wait }
import ../helpers { choose_lesson, open_game, rpm, tally }

with test_tabs

test "a stray arrow key asks before it throws a round away" {
  set_time_limit(120s)
  tab = open_game()
  choose_lesson(tab, 2)
  for key in ["k", "k", "k", "r"] { tab.press(key) }
  wait(2s)
  tab.press("right")
  expect tab.texts(css("dialog h2")) == ["Leave this round?"]
  tab.press("enter")
  expect tab.texts(css("h2")) == ["A quarter turn"] and tally(tab) == "8 in hand · 1 rolling"
  expect tab.attribute(css("[role=tab]:nth-child(2)"), "aria-selected") == "true"

  choose_lesson(tab, 3)
  tab.click("Leave")
  expect tab.texts(css("h2")) == ["By eye"] and tally(tab) == "8 in hand" and rpm(tab) == 0
  choose_lesson(tab, 4)
  expect tab.texts(css("h2")) == ["The long way round"]
}
