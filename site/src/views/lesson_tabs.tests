import test_tabs { BrowserTab, becomes_true, css, wait }
import ../helpers {
  choose_lesson, color_in_room, is_blue, open_game, roll_and_wait, rpm, spin_to, tally,
}
import ../rules/plane { vec }
import ../state/keys { Key }

with test_tabs

const selected_tab = css("[role=tab][aria-selected=true]")

fn is_asking(tab: BrowserTab) -> Bool { tab.texts(css("dialog h2")) == ["Leave this round?"] }

test "a stray arrow key asks before it throws a round away" {
  set_time_limit(120s)
  tab = open_game()
  choose_lesson(tab, 2)
  for key in ["k", "k", "k", "r"] { tab.press(key) }
  wait(2s)
  tab.press("right")
  expect is_asking(tab)
  tab.press("enter")
  expect tab.texts(css("h2")) == ["A quarter turn"] and tally(tab) == "8 in hand · 1 rolling"
  expect tab.attribute(css("[role=tab]:nth-child(2)"), "aria-selected") == "true"

  choose_lesson(tab, 3)
  tab.click("Leave")
  expect tab.texts(css("h2")) == ["By eye"] and tally(tab) == "8 in hand" and rpm(tab) == 0
  choose_lesson(tab, 4)
  expect tab.texts(css("h2")) == ["The long way round"]
}

// Chooses a tab by the pointer if `way` is empty, and otherwise by that key.
fn choose_by(tab: BrowserTab, way: Str) {
  if way == "" { choose_lesson(tab, 5) } else { tab.press_in(selected_tab, way) }
}

test "however another tab is chosen, Stay and Escape change nothing, and Leave goes there" {
  set_time_limit(120s)
  (way, title) = each(
    ("", "Off the level"),
    ("left", "A quarter turn"),
    ("right", "The long way round"),
    ("home", "First circle"),
    ("end", "Free play"),
  )
  tab = open_game()
  choose_lesson(tab, 3)
  tab.press("r")
  before = tab.screen()
  for answer in ["enter", "space", "escape"] {
    choose_by(tab, way)
    expect is_asking(tab) and tab.is_focused("Stay")
    tab.press(answer)
    expect tab.screen() == before and tab.is_focused(selected_tab)
  }

  choose_by(tab, way)
  for key in ["tab", "enter"] { tab.press(key) }
  expect tab.texts(css("h2")) == [title] and tab.is_focused(selected_tab)
}

type Moment = unrolled | on_ramp | after_a_miss | won | lost | free_play | free_play_spent

test "it asks exactly when a marble has been rolled, and the round is neither won nor lost" {
  set_time_limit(120s)
  (moment, should_ask) = each(
    (Moment.unrolled, false),
    (Moment.on_ramp, true),
    (Moment.after_a_miss, true),
    (Moment.won, false),
    (Moment.lost, false),
    (Moment.free_play, true),
    (Moment.free_play_spent, true),
  )
  tab = open_game()
  if moment is :free_play | :free_play_spent { tab.click("Free play") }
  if moment is :unrolled | :won { spin_to(tab, 60) }
  tab.set_frame_rate(4)
  match moment {
    :unrolled => tab.click("Hint")
    :on_ramp => tab.click("Roll")
    :after_a_miss | :won | :free_play => roll_and_wait(tab)
    :lost => roll_and_wait(tab, count: 7)
    :free_play_spent => roll_and_wait(tab, count: 12)
  }

  choose_lesson(tab, 2)
  expect is_asking(tab) == should_ask
  expect tab.texts(css("aside h2")).has("A quarter turn") == not should_ask
}

test "while it asks, the wheel waits and no key of the game does anything" {
  set_time_limit(120s)
  tab = open_game()

  // On the still wheel, the marble is 75 mm left of the axis after 1.7 s, and falls after 3 s.
  tab.click("Roll")
  wait(1700ms)
  choose_lesson(tab, 2)
  before = tab.screen()
  for key in ["left", "right"] + Key.all.map(it => it.keys) { tab.press(key) }

  // A second click on the tab lands outside the dialog.
  tab.point_at(css("dialog"), -20.0, -20.0)
  tab.pointer_down()
  tab.pointer_up()
  for key in Key.all.map(it => it.keys) { tab.press(key) }
  wait(5s)
  expect is_asking(tab) and tab.screen() == before

  tab.click("Stay")
  expect is_blue(color_in_room(tab, vec(-0.075, 0.0), height: 0.0135))
  wait(1s)
  expect tally(tab) == "6 in hand · 1 rolling"
  wait(1s)
  expect tally(tab) == "6 in hand · 1 on the floor" and rpm(tab) == 0
}
