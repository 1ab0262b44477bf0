import test_tabs { BrowserTab, css, role, wait }
import ../helpers { moment, open_game, readout, review, roll_at, set_ramp, tally }
import ../picture/readback { Twins }
import ../rules/lessons { first_ramp }
import ../state/keys { Key }

with test_tabs

fn is_open(tab: BrowserTab) -> Bool { tab.is_visible(role(:dialog, "Look back")) }

fn choices(tab: BrowserTab) -> List<Text> { tab.texts(css("dialog [role=group] button")) }

test "it opens once a marble has ended, paused at that end, and the slider picks any moment" {
  set_time_limit(180s)
  var twins = Twins(:long_way)
  tab = twins.tab
  twins.spin_to_70()
  twins.roll(first_ramp)
  twins.run(42)
  tab.press("l")
  expect tab.is_disabled("Look back") and not is_open(tab)

  twins.run(8)
  tab.press("l")
  wait(1s)
  expect is_open(tab) and readout(tab) == "10.59 s · 41 rpm · 2 loops · on the floor"
  expect review(tab)
    == "Marble 1 made 2 loops and fell on the floor. It came down 39° counterclockwise of the Cobalt cup. It was 1 loop short."

  tab.press("left")
  expect readout(tab) == "10.58 s · 41 rpm · 2 loops · in the air"
  tab.press("home")
  expect readout(tab) == "0.00 s · 70 rpm · no loops · on the ramp"
  tab.type("Moment", "600")
  expect readout(tab) == "5.00 s · 54 rpm · 1 loop · rolling on firm clay"
  expect review(tab).contains("39° counterclockwise")

  tab.click("Close")
  tab.click("Start over")
  tab.press("l")
  expect tab.is_disabled("Look back") and not is_open(tab)
}

test "it opens on the marble that ended last, and any other opens at its own end" {
  set_time_limit(120s)
  tab = open_game()
  tab.click("Free play")

  // On the still wheel, the first is slow to reach a cup, and the second goes straight off.
  set_ramp(tab, 270, 10, 0, 0)
  tab.click("Roll")
  wait(700ms)
  set_ramp(tab, 0, 35, 0, 200)
  tab.click("Roll")
  wait(5s)
  tab.click("Look back")
  expect choices(tab) == ["1", "2"] and tab.attribute("Marble 1", "aria-pressed") == "true"
  expect review(tab) == "Marble 1 made no loops and landed in the Ivory cup."
  at_first = (readout(tab), tab.value("Moment"))
  expect at_first.0.ends_with("0 rpm · no loops · in the Ivory cup")

  tab.press("home")
  tab.press_in("Marble 2", "enter")
  expect review(tab)
    == "Marble 2 made no loops and fell on the floor. It came down 30° counterclockwise of the Cobalt cup."
  expect readout(tab) == "1.09 s · 0 rpm · no loops · on the floor" and tab.value("Moment") == "131"
  tab.click("Marble 1")
  expect (readout(tab), tab.value("Moment")) == at_first
}

// The clock starts at the first frame, so a tenth of a second may be lost.
fn expect_pace(tab: BrowserTab, ticks_a_second: Int) {
  from = moment(tab)
  wait(1s)
  expect ticks_a_second * 9 / 10 - 1 <= moment(tab) - from <= ticks_a_second + 1
}

test "Play runs on from the moment, or from the release at the end, and obeys Slow motion" {
  set_time_limit(120s)
  tab = open_game()
  tab.click("Roll")
  wait(4s)
  tab.press("l")
  at_end = readout(tab)
  tab.press_in("Play", "space")
  expect moment(tab) == 0
  expect_pace(tab, 120)
  tab.click("Pause")
  expect_pace(tab, 0)

  tab.type("Moment", "50")
  tab.press("m")
  tab.click("Play")
  expect moment(tab) == 50
  expect_pace(tab, 42)
  tab.click(css("dialog [aria-label='Slow motion']"))
  wait(3s)
  expect readout(tab) == at_end and tab.is_visible("Play")

  // Taking the slider pauses it, and so does closing.
  tab.click("Play")
  tab.type("Moment", "200")
  expect_pace(tab, 0)
  tab.click("Play")
  tab.press("escape")
  tab.press("l")
  wait(500ms)
  expect readout(tab) == at_end and tab.is_visible("Play")
}

fn press_game_keys(tab: BrowserTab) {
  for key in Key.all.filter(it => it != :slow_motion) { tab.press(key.keys) }
}

// The second marble's end, with or without a look back at the first while the second rolls.
fn second_end(looks_back: Bool) -> (Text, Text) {
  var twins = Twins(:long_way)
  tab = twins.tab
  twins.roll(readback.parked)
  twins.spin_to_70()
  twins.roll(first_ramp)
  twins.run(8)
  expect tally(tab) == "6 in hand · 1 rolling · 1 on the floor"
  if looks_back {
    before = tab.screen()
    tab.press("l")
    expect choices(tab) == ["1"]
    tab.click("Play")
    wait(1s)
    tab.type("Moment", "100")
    tab.click("What if")
    tab.type("Wheel", "30")
    tab.type("Turn", "-90")
    press_game_keys(tab)

    // A click on the picture takes the focus from every control.
    tab.click(helpers.past_room)
    press_game_keys(tab)
    wait(2s)
    tab.press("escape")
    expect tab.screen() == before
  }

  wait(10s)
  tab.press("l")
  end = (readout(tab), review(tab))
  tab.close()
  end
}

test "the round waits, no key of the game reaches it, and it then goes on as it would have" {
  set_time_limit(240s)
  undisturbed = second_end(false)
  expect undisturbed.1.starts_with("Marble 2 made 2 loops") and second_end(true) == undisturbed
}

test "a sponge that its button holds on the clay is still there afterward" {
  set_time_limit(120s)
  tab = open_game()
  tab.click("Free play")
  tab.click("Roll")
  wait(4s)
  tab.click("Wet sponge")
  tab.click("Hold it on the clay")
  for (key, is_held) in [("l", "true"), ("?", "false")] {
    tab.press(key)
    wait(200ms)
    tab.press("escape")
    wait(200ms)
    expect tab.attribute("Hold it on the clay", "aria-pressed") == is_held
  }
}

test "a plate that's due opens when Look back is closed" {
  set_time_limit(120s)
  tab = open_game()
  roll_at(tab, 60)
  tab.press("l")
  wait(3s)
  expect tab.texts(css("dialog h2")) == ["Look back"]
  tab.click("Close")
  wait(200ms)
  expect tab.is_visible(role(:dialog, "Your plate")) and not is_open(tab)
}
