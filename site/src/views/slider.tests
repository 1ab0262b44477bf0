import test_tabs { BrowserTab, css, wait }
import ../helpers { chosen_cup, news, open_free_play, ramp_settings }
import ../picture/readback { Twins }
import ../rules/lessons { first_ramp }
import ../rules/plane { Vec, vec }
import ../state/game { Dialog }
import ../state/keys { Key }

with test_tabs

// Where in the window a thumb is, when it's `share` of the way along its slider.
fn thumb_of(tab: BrowserTab, slider: Str, share: F64) -> Vec {
  box = tab.bounding_box(slider)
  vec(box.x + 8.0 + (box.width - 16.0) * share, box.y + box.height / 2.0)
}

// A step can't name what's behind a dialog, so this measures from whatever is in front.
fn from_front(tab: BrowserTab, at: Vec) -> (Text, Vec) {
  front = css(if tab.count(css("dialog")) > 0 { "dialog" } else { "main" })
  box = tab.bounding_box(front)
  (front, at - vec(box.x, box.y))
}

fn point_in_window(tab: BrowserTab, at: Vec) {
  (front, offset) = from_front(tab, at)
  tab.point_at(front, offset.x, offset.y)
}

test "Place, held as Look back opens, leaves its cup to catch the marble, and then works again" {
  set_time_limit(180s)
  var twins = Twins(:free_play)
  tab = twins.tab
  twins.roll(first_ramp)
  twins.run_to_the_end()
  tab.type("Cup", "Plum")
  twins.spin_to_70()
  twins.roll(first_ramp)
  twins.run(8)
  thumb = thumb_of(tab, "Place", 210.0 / 359.0)
  point_in_window(tab, thumb)
  tab.pointer_down()
  tab.press("l")
  point_in_window(tab, thumb + vec(12.0, 0.0))
  tab.pointer_up()
  tab.press("escape")
  expect chosen_cup(tab) == "plum 210°" and tab.value("Place") == "210"
  wait(10s)
  expect news(tab) == "Marble 2 made 2 loops and landed in the Plum cup."

  point_in_window(tab, thumb)
  tab.pointer_down()
  point_in_window(tab, thumb + vec(12.0, 0.0))
  expect chosen_cup(tab) == "plum 243°"
}

test "How to play ends a slider's drag, even if it's closed before the button is let go" {
  tab = open_free_play()
  tilt = thumb_of(tab, "Tilt", 0.0)
  point_in_window(tab, tilt)
  tab.pointer_down()
  tab.press("?")
  point_in_window(tab, tilt + vec(20.0, 0.0))
  tab.pointer_up()
  tab.press("escape")
  expect tab.texts(css("#wheel .amount"))[0] == "level" and tab.value("Tilt") == "0"

  aim = thumb_of(tab, "Aim", 270.0 / 359.0)
  point_in_window(tab, aim)
  tab.pointer_down()
  tab.press("?")
  point_in_window(tab, aim + vec(20.0, 0.0))
  tab.press("escape")
  point_in_window(tab, aim + vec(40.0, 0.0))
  tab.pointer_up()
  expect ramp_settings(tab)[0] == "270°" and tab.value("Aim") == "270"
}

fn press(tab: BrowserTab, at: Vec, is_finger: Bool) {
  (front, offset) = from_front(tab, at)
  if is_finger { return tab.finger_down(front, offset.x, offset.y) }
  tab.point_at(front, offset.x, offset.y)
  tab.pointer_down()
}

fn drag_to(tab: BrowserTab, at: Vec, is_finger: Bool) {
  if not is_finger { return point_in_window(tab, at) }
  (front, offset) = from_front(tab, at)
  tab.finger_move(front, offset.x, offset.y)
}

// A new dialog doesn't compile until it has its keys here.
fn open_by_keys(tab: BrowserTab, wanted: Dialog) {
  match wanted {
    :help => tab.press("?")
    :look_back => tab.press("l")
    :plate(_) => tab.press_in("Fire a plate", "enter")
    :leave(_) => tab.press_in("Free play", "home")
  }

  expect tab.count(css("dialog")) == 1
}

// A marble has ended and the wheel is still, so nothing changes by itself.
fn open_quiet_round() -> BrowserTab {
  tab = open_free_play()
  tab.set_frame_rate(4)
  tab.click("Roll")
  wait(5s)
  tab
}

const dialogs: List<Dialog> = [:help, :look_back, :plate(true), :leave(:first_circle)]

// This finds the controls on the page, so it covers any that's added.
test "whatever is being dragged as any dialog opens changes nothing from then on" {
  set_time_limit(300s)
  (wanted, is_finger) = (dialogs[each(0..dialogs.size)], each(false, true))
  tab = open_quiet_round()
  has_sponge = (wanted is :help | :leave(_)) == is_finger
  if has_sponge { tab.press_in("Wet sponge", "space") }
  boxes = tab.bounding_boxes(css(if has_sponge { "input" } else { "input, #room" }))
  expect boxes.size >= 8
  for i, box in boxes {
    (left, step) = (vec(box.x, box.y + box.height / 2.0), vec(box.width / 10.0, 0.0))
    press(tab, left + step * 4.0, is_finger)
    at_first = tab.screen()
    drag_to(tab, left + step * 6.0, is_finger)
    held = tab.screen()
    expect held != at_first

    open_by_keys(tab, wanted)
    drag_to(tab, left + step * 9.0, is_finger)
    if i % 2 == 0 {
      tab.press("escape")
      drag_to(tab, left + step, is_finger)
    }

    if is_finger { tab.finger_up() } else { tab.pointer_up() }
    if i % 2 == 1 { tab.press("escape") }
    expect tab.screen() == held
  }
}

test "no button that's held as a dialog opens, and no key of the game, gets past the dialog" {
  set_time_limit(180s)
  wanted = dialogs[each(0..dialogs.size)]
  tab = open_quiet_round()
  before = tab.screen()
  for button in ["Kick", "Roll", "Start over"] {
    tab.hover(button)
    tab.pointer_down()
    open_by_keys(tab, wanted)
    tab.pointer_up()
    tab.click(css("dialog h2"))
    for key in Key.all.filter(it => it != :slow_motion) { tab.press(key.keys) }
    tab.press("escape")
    wait(500ms)
    expect tab.screen() == before
  }
}

test "a slider's thumb stays put when a plate opens by itself under a finger" {
  set_time_limit(120s)
  tab = helpers.open_game()
  helpers.roll_at(tab, 60)
  thumb = thumb_of(tab, "Reach", 0.6)
  press(tab, thumb, true)
  wait(3s)
  drag_to(tab, thumb - vec(50.0, 0.0), true)
  tab.finger_up()
  tab.click("Back to the wheel")
  expect ramp_settings(tab)[3] == "120 mm" and tab.value("Reach") == "120"
}

test "a slider whose drag was ended keeps the focus, and takes a key that doesn't revive the drag" {
  tab = open_free_play()
  aim = thumb_of(tab, "Aim", 270.0 / 359.0)
  press(tab, aim, false)
  for key in ["?", "escape", "right"] { tab.press(key) }
  point_in_window(tab, aim - vec(30.0, 0.0))
  tab.pointer_up()
  expect ramp_settings(tab)[0] == "271°" and tab.value("Aim") == "271"
}

// A screen reader sets a slider as `type` does, with neither a press nor a key.
test "a slider that was let go behind a dialog can be set again without a press" {
  is_finger = each(false, true)
  tab = open_free_play()
  aim = thumb_of(tab, "Aim", 270.0 / 359.0)
  press(tab, aim, is_finger)
  tab.press("?")
  drag_to(tab, aim - vec(0.0, 200.0), is_finger)
  if is_finger { tab.finger_up() } else { tab.pointer_up() }
  tab.press("escape")
  tab.type("Aim", "100")
  expect ramp_settings(tab)[0] == "100°"
}
