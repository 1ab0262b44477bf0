import test_tabs { BrowserTab, css, wait }
import ../helpers {
  choose_lesson, color_in_room, cups, first_settings, is_blue, news, open_game, ramp_settings, rpm,
  set_ramp, spin_to, tally,
}
import ../rules/plane { vec }

with test_tabs

test "the cups and the tally follow each marble" {
  set_time_limit(120s)
  tab = open_game()
  choose_lesson(tab, 2)
  expect tab.texts(css("h2")) == ["A quarter turn"]
  expect cups(tab) == ["Cobalt: 1 loop", "Celadon: 1 loop", "Honey: 2 loops"]
  expect tally(tab) == "9 in hand"

  // On a still wheel, one goes straight to the floor and another straight into the Honey cup.
  tab.click("Roll")
  wait(4s)
  set_ramp(tab, 150, 30, 0, 0)
  tab.click("Roll")
  expect tally(tab) == "7 in hand · 1 rolling · 1 on the floor"
  wait(3s)
  expect cups(tab)[2] == "Honey: 2 loops"

  set_ramp(tab, 120, 15, 125, 200)
  spin_to(tab, 81)
  tab.click("Roll")
  wait(10s)
  expect cups(tab) == ["Cobalt: 1 loop", "Celadon: filled", "Honey: 2 loops"]
  expect tally(tab) == "6 in hand · 2 in cups · 1 on the floor"

  spin_to(tab, 81)
  expect helpers.coach(tab) == "This would reach the Celadon cup again."
}

test "a marble that's been rolled sets its shot up again" {
  set_time_limit(120s)
  tab = open_game()
  set_ramp(tab, 10, 12, 200, 50)
  spin_to(tab, 40)
  tab.click("Roll")
  set_ramp(tab, 300, 30, 0, 0)
  wait(2s)
  tab.click("Set up marble 1 again")
  expect ramp_settings(tab) == ["10°", "12 cm/s", "200°", "50 mm"]
  expect tab.is_visible("Roll at 40")
}

test "the tip of a marble's button says that it's rolling, and then how it ended" {
  set_time_limit(120s)
  tab = helpers.open_free_play()
  spin_to(tab, 70)
  tab.click("Roll")
  wait(2s)
  expect tab.attribute("Set up marble 1 again", "data-tip")
    == "Marble 1 is rolling. Press to set it up again."
  wait(10s)
  expect tab.attribute("Set up marble 1 again", "data-tip")
    == "Marble 1 made 2 loops and landed in the Plum cup. Press to set it up again."
}

test "starting over in mid-roll wipes the clay and stops the wheel, but keeps the ramp" {
  set_time_limit(120s)
  tab = open_game()
  set_ramp(tab, 270, 10, 90, 100)
  tab.click("Roll")
  wait(3s)
  expect is_blue(color_in_room(tab, vec(0.0, 0.0)))
  tab.click("Kick")
  tab.click("Start over")
  tab.type("Aim", "0")
  wait(5s)
  expect color_in_room(tab, vec(0.0, 0.0)).b < 100
  expect tally(tab) == "7 in hand" and rpm(tab) == 0 and news(tab) == ""
  expect ramp_settings(tab) == ["0°", "10 cm/s", "90°", "100 mm"]
}

test "starting over after a hint puts the ramp back, and the next time leaves it alone" {
  tab = open_game()
  choose_lesson(tab, 4)
  tab.click("Hint")
  expect ramp_settings(tab) == ["320°", "29 cm/s", "260°", "200 mm"]
  expect tab.count(css(".gauge .mark")) == 1
  tab.click("Start over")
  expect ramp_settings(tab) == first_settings
  expect tab.count(css(".gauge .mark")) == 0

  tab.type("Aim", "100")
  tab.click("Start over")
  expect ramp_settings(tab) == ["100°", "19 cm/s", "90°", "120 mm"]
}

const hint_news =
  "The ramp is set for the Cobalt cup. Kick past the gold mark, and roll as the wheel slows to it."

fn gold_mark(tab: BrowserTab) -> Text { tab.texts(css("#marked")).join("") }

test "the hint's sentence goes when the ramp is changed, but a marble's news stays" {
  set_time_limit(120s)
  tab = open_game()
  choose_lesson(tab, 4)
  helpers.roll_at(tab, 70)
  for key in ["a", "d"] { tab.press(key) }
  expect news(tab) == "Marble 1 made 2 loops and fell on the floor."

  tab.click("Hint")
  expect ramp_settings(tab) == ["320°", "29 cm/s", "260°", "200 mm"]
  for pedal in ["Kick", "Brake"] { tab.click(pedal) }
  expect (news(tab), gold_mark(tab)) == (hint_news, "Roll at 82")
  tab.click("Set up marble 1 again")
  expect ramp_settings(tab) == first_settings
  expect (news(tab), gold_mark(tab)) == ("", "Roll at 70")

  tab.click("Hint")
  expect news(tab) == hint_news
  for button in ["Look back", "What if", "Use this shot"] { tab.click(button) }
  expect (news(tab), gold_mark(tab)) == ("", "Roll at 70")

  for way in ["key", "slider", "drag"] {
    tab.click("Hint")
    expect news(tab) == hint_news
    match way {
      "key" => tab.press("a")
      "slider" => tab.type("Reach", "199")
      else => {
        helpers.point_in_room(tab, vec(-0.19, -0.08), height: 0.035)
        tab.pointer_down()
        expect news(tab) == hint_news
        helpers.point_in_room(tab, vec(-0.1, -0.08), height: 0.035)
        tab.pointer_up()
      }
    }

    expect (news(tab), gold_mark(tab)) == ("", "Roll at 82")
  }
}

test "a marble's news replaces a hint that was taken as it rolled, and the hint's ramp stays" {
  set_time_limit(120s)
  tab = open_game()
  choose_lesson(tab, 4)
  spin_to(tab, 70)
  tab.click("Roll")
  wait(2s)
  tab.click("Hint")
  expect news(tab) == hint_news
  wait(10s)
  expect news(tab) == "Marble 1 made 2 loops and fell on the floor."
  expect ramp_settings(tab) == ["320°", "29 cm/s", "260°", "200 mm"]
  expect gold_mark(tab) == "Roll at 82"
}

test "a hint whose sentence has gone still costs a star" {
  set_time_limit(120s)
  tab = open_game()
  tab.click("Hint")
  for key in ["a", "d"] { tab.press(key) }
  expect news(tab) == ""
  helpers.roll_at(tab, 60)
  wait(1500ms)
  expect tab.attribute(css("dialog .stars"), "aria-label") == "2 of 3 stars"
}

test "pressing the open lesson's tab doesn't spoil the round" {
  tab = open_game()
  tab.click("Roll")
  choose_lesson(tab, 1)
  expect tally(tab) == "6 in hand · 1 rolling"
}
