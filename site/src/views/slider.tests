import test_tabs { BrowserTab, css, wait }
import ../helpers { chosen_cup, news, open_free_play, ramp_settings }
import ../picture/readback { Twins }
import ../pointing { finger, mouse }
import ../rules/lessons { first_ramp }
import ../rules/plane { Vec, vec }
import ../state/dialogs { Dialog }
import ../state/keys { Key }

with test_tabs

// Where in the window a thumb is, when it's `share` of the way along its slider.
fn thumb_of(tab: BrowserTab, slider: Str, share: F64) -> Vec {
  box = tab.bounding_box(slider)
  vec(box.x + 8.0 + (box.width - 16.0) * share, box.y + box.height / 2.0)
}

test "Place, held as Look back opens, leaves its cup to catch the marble, and then works again" {
  set_time_limit(180s)
  var twins = Twins(:free_play)
  tab = twins.tab
  twins.roll(first_ramp)
  twins.run_to_the_end()
  tab.type("Cup", "Plum")
  twins.spin_to_70()
  twins.roll(first_ramp)
  twins.run(8)
  thumb = thumb_of(tab, "Place", 210.0 / 359.0)
  mouse.press(tab, thumb)
  tab.press("l")
  mouse.drag_to(tab, thumb + vec(12.0, 0.0))
  mouse.let_go(tab)
  tab.press("escape")
  expect chosen_cup(tab) == "plum 210°" and tab.value("Place") == "210"
  wait(10s)
  expect news(tab) == "Marble 2 made 2 loops and landed in the Plum cup."

  mouse.press(tab, thumb)
  mouse.drag_to(tab, thumb + vec(12.0, 0.0))
  expect chosen_cup(tab) == "plum 243°"
}

test "How to play ends a slider's drag, even if it's closed before the button is let go" {
  tab = open_free_play()
  tilt = thumb_of(tab, "Tilt", 0.0)
  mouse.press(tab, tilt)
  tab.press("?")
  mouse.drag_to(tab, tilt + vec(20.0, 0.0))
  mouse.let_go(tab)
  tab.press("escape")
  expect tab.texts(css("#wheel .amount"))[0] == "level" and tab.value("Tilt") == "0"

  aim = thumb_of(tab, "Aim", 270.0 / 359.0)
  mouse.press(tab, aim)
  tab.press("?")
  mouse.drag_to(tab, aim + vec(20.0, 0.0))
  tab.press("escape")
  mouse.drag_to(tab, aim + vec(40.0, 0.0))
  mouse.let_go(tab)
  expect ramp_settings(tab)[0] == "270°" and tab.value("Aim") == "270"
}

// A new dialog doesn't compile until it has its keys here.
fn open_by_keys(tab: BrowserTab, wanted: Dialog) {
  match wanted {
    :help => tab.press("?")
    :look_back(_) => tab.press("l")
    :plate(_) => tab.press_in("Fire a plate", "enter")
    :leave(_) => tab.press_in("Free play", "home")
  }

  expect tab.count(css("dialog")) == 1
}

// A marble has ended and the wheel is still, so nothing changes by itself.
fn open_quiet_round() -> BrowserTab {
  tab = open_free_play()
  tab.set_frame_rate(4)
  tab.click("Roll")
  wait(5s)
  tab
}

const every_dialog: List<Dialog> = [:help, :look_back(0), :plate(true), :leave(:first_circle)]

// This finds the controls on the page, so it covers any that's added.
test "whatever is being dragged as any dialog opens changes nothing from then on" {
  set_time_limit(300s)
  (wanted, pointer) = (every_dialog[each(0..every_dialog.size)], each(mouse, finger))
  tab = open_quiet_round()
  has_sponge = (wanted is :help | :leave(_)) == (pointer == :finger)
  if has_sponge { tab.press_in("Wet sponge", "space") }
  boxes = tab.bounding_boxes(css(if has_sponge { "input" } else { "input, #room" }))
  expect boxes.size >= 8
  for i, box in boxes {
    (left, step) = (vec(box.x, box.y + box.height / 2.0), vec(box.width / 10.0, 0.0))
    pointer.press(tab, left + step * 4.0)
    at_first = tab.screen()
    pointer.drag_to(tab, left + step * 6.0)
    held = tab.screen()
    expect held != at_first

    open_by_keys(tab, wanted)
    pointer.drag_to(tab, left + step * 9.0)
    if i % 2 == 0 {
      tab.press("escape")
      pointer.drag_to(tab, left + step)
    }

    pointer.let_go(tab)
    if i % 2 == 1 { tab.press("escape") }
    expect tab.screen() == held
  }
}

test "no button that's held as a dialog opens, and no key of the game, gets past the dialog" {
  set_time_limit(180s)
  wanted = every_dialog[each(0..every_dialog.size)]
  tab = open_quiet_round()
  before = tab.screen()
  for button in ["Kick", "Roll", "Start over"] {
    tab.hover(button)
    tab.pointer_down()
    open_by_keys(tab, wanted)
    tab.pointer_up()
    tab.click(css("dialog h2"))
    for key in Key.all.filter(it => it != :slow_motion) { tab.press(key.keys) }
    tab.press("escape")
    wait(500ms)
    expect tab.screen() == before
  }
}

test "a slider's thumb stays put when a plate opens by itself under a finger" {
  set_time_limit(120s)
  tab = helpers.open_game()
  helpers.roll_at(tab, 60)
  thumb = thumb_of(tab, "Reach", 0.6)
  finger.press(tab, thumb)
  wait(3s)
  finger.drag_to(tab, thumb - vec(50.0, 0.0))
  finger.let_go(tab)
  tab.click("Back to the wheel")
  expect ramp_settings(tab)[3] == "120 mm" and tab.value("Reach") == "120"
}

test "a slider whose drag was ended keeps the focus, and takes a key that doesn't revive the drag" {
  tab = open_free_play()
  aim = thumb_of(tab, "Aim", 270.0 / 359.0)
  mouse.press(tab, aim)
  for key in ["?", "escape", "right"] { tab.press(key) }
  mouse.drag_to(tab, aim - vec(30.0, 0.0))
  mouse.let_go(tab)
  expect ramp_settings(tab)[0] == "271°" and tab.value("Aim") == "271"
}

// A screen reader sets a slider as `type` does, with neither a press nor a key.
test "a slider that was let go behind a dialog can be set again without a press" {
  pointer = each(mouse, finger)
  tab = open_free_play()
  aim = thumb_of(tab, "Aim", 270.0 / 359.0)
  pointer.press(tab, aim)
  tab.press("?")
  pointer.drag_to(tab, aim - vec(0.0, 200.0))
  pointer.let_go(tab)
  tab.press("escape")
  tab.type("Aim", "100")
  expect ramp_settings(tab)[0] == "100°"
}
