import test_tabs { BoundingBox, BrowserTab, becomes_true, css, wait }
import ./helpers {
  choose_lesson, coach, color_in_room, is_blue, open_game, pixel_of, room, rpm, tally,
}
import ./rules/plane { Vec, toward, vec }

with test_tabs

test "README.md's example wins lesson 1, even for someone who is slow to roll or has to kick again" {
  set_time_limit(120s)
  (delay, kicks_again) = each((0ms, false), (1500ms, false), (500ms, true))
  tab = open_game()
  expect tab.is_visible("First circle") and tally(tab) == "7 in hand"
  expect coach(tab) == "Kick the wheel to set it spinning."
  for _ in 0..3 {
    tab.click("Kick")
    wait(300ms)
  }

  expect rpm(tab) == 70 and coach(tab) == "This would make 2 loops, then hit the floor."
  roll_now = "Roll now: 1 loop, then the Cobalt cup!"
  expect becomes_true(3s, () => coach(tab) == roll_now) and rpm(tab) == 62
  if kicks_again {
    wait(3s)
    tab.click("Kick")
    wait(3s)
    expect becomes_true(5s, () => coach(tab) == roll_now)
  }

  wait(delay)
  tab.click("Roll")
  helpers.wait_for_ends(tab)
  expect helpers.news(tab) == "Marble 1 made 1 loop and landed in the Cobalt cup."
  wait(2500ms)
  expect tab.has_text(css("dialog h2"), "Lesson learned")
  expect tab.attribute(css("dialog .stars"), "aria-label") == "3 of 3 stars"
  expect tab.texts(css("dialog p")) == ["You filled 1 cup with 1 marble."]
  tab.click("Next: A quarter turn")
  expect tab.texts(css("h2")) == ["A quarter turn"]
}

test "kicks speed the wheel up, the brake slows it, and then it coasts" {
  tab = open_game()
  expect rpm(tab) == 0
  for _ in 0..3 { tab.click("Kick") }
  wait(1200ms)
  expect 68 <= rpm(tab) <= 70
  tab.click("Brake")
  wait(1s)
  expect 57 <= rpm(tab) <= 59
  wait(5s)
  expect 43 <= rpm(tab) <= 46
}

test "on a still wheel, a marble is drawn rolling straight on from the ramp" {
  tab = open_game()
  expect not is_blue(color_in_room(tab, vec(-0.075, 0.0), height: 0.0135))
  tab.click("Roll")
  expect tab.is_disabled("Roll")

  // It lands 120 mm right of the axis after 0.6 s, and rolls left at nearly 190 mm a second.
  wait(1700ms)
  expect is_blue(color_in_room(tab, vec(-0.075, 0.0), height: 0.0135))
  expect tab.is_enabled("Roll")
}

test "on a phone, nothing spills sideways, and the wheel and the pedals are on the screen together" {
  tab = open_game()
  tab.resize(360, 640)
  tab.click("Start over")
  wait(1s)
  expect tab.bounding_box(css("header")).y == 0.0
  for lesson in [8, 9] {
    choose_lesson(tab, lesson)
    expect not tab.overflows_horizontally(css("html"))
    roll = tab.bounding_box("Roll")
    expect tab.bounding_box(room).y >= 0.0 and roll.y + roll.height <= 640.0
  }
}

test "on a phone on its side, the wheel is large and the pedals are on the screen with it" {
  (width, height) = each((800, 390), (667, 375))
  tab = open_game()
  tab.resize(width, height)
  choose_lesson(tab, 8)
  wait(1s)
  expect pixel_of(tab, vec(0.3, 0.0)).x - pixel_of(tab, vec(-0.3, 0.0)).x >= 220.0
  for pedal in ["Kick", "Roll"] {
    box = tab.bounding_box(pedal)
    expect box.y + box.height <= F64(height)
  }
}

// Where something round is on the screen, from its top down to its foot.
fn box_of(tab: BrowserTab, center: Vec, radius: F64, top: F64) -> BoundingBox {
  canvas = tab.bounding_box(room)
  from = pixel_of(tab, center + vec(-radius, radius), height: top)
  size = pixel_of(tab, center + vec(radius, -radius), height: -0.095) - from
  BoundingBox { x: canvas.x + from.x, y: canvas.y + from.y, width: size.x, height: size.y }
}

fn is_inside(inner: BoundingBox, outer: BoundingBox) -> Bool {
  outer.x <= inner.x <= outer.x + outer.width - inner.width
    and outer.y <= inner.y <= outer.y + outer.height - inner.height
}

test "on any screen, all that's needed to play shows at once, and nothing covers anything else" {
  set_time_limit(120s)
  (width, height) =
    each((800, 390), (667, 375), (640, 360), (932, 430), (360, 640), (768, 1024), (1280, 800))
  tab = open_game()
  tab.resize(width, height)
  choose_lesson(tab, 8)

  // A hint is the longest news, and adds to the gauge. The coach has a long line for a slow wheel.
  tab.click("Hint")
  tab.click("Kick")
  tab.scroll_by(css("h1"), 0.0, -2000.0)
  wait(1s)
  pottery = [box_of(tab, vec(0.0, 0.0), 0.3, 0.0)]
    + [45, 135, 225, 315].map(bearing => box_of(tab, toward(bearing) * 0.358, 0.061, -0.03))
  expect pottery[0].width >= 220.0 or width < height
  expect pottery.all(box => is_inside(box, tab.bounding_box(room)))

  controls = [css("#coach"), css("#news"), "Brake", "Kick", css(".gauge"), "Roll"].map(
    target => tab.bounding_box(target)
  ) + tab.bounding_boxes(css("header button, h1"))
  screen = BoundingBox { x: 0.0, y: 0.0, width: F64(width), height: F64(height) }
  expect (pottery + controls).filter(box => not is_inside(box, screen)) == []
  for i, control in controls {
    expect (i, (pottery + controls[..i]).filter(other => other.overlaps(control))) == (i, [])
  }

  expect not tab.overflows_horizontally(css("html"))
}

test "on a phone on its side, a finger can drag the ramp, and scroll to its sliders" {
  (width, height) = each((800, 390), (667, 375))
  tab = open_game()
  tab.resize(width, height)
  choose_lesson(tab, 8)
  (from, to) =
    (pixel_of(tab, vec(0.19, 0.0), height: 0.04), pixel_of(tab, vec(0.12, 0.0), height: 0.04))
  tab.finger_down(room, from.x, from.y)
  tab.finger_move(room, to.x, to.y)
  tab.finger_up()
  expect helpers.ramp_settings(tab) == ["270°", "19 cm/s", "90°", "50 mm"]

  tab.scroll_by(css("#coach"), 0.0, tab.bounding_box(css("#ramp")).y - 100.0)
  wait(1s)
  screen = BoundingBox { x: 0.0, y: 0.0, width: F64(width), height: F64(height) }
  expect tab.bounding_boxes(css("#ramp input")).count(box => is_inside(box, screen)) == 4
}

test "pressing things at random never breaks the page" {
  set_time_limit(180s)
  tab = open_game()
  tab.run_random_steps(80)
}

test "on any screen, Look back's room shows with the slider and the readout, and with What if" {
  set_time_limit(240s)
  tab = open_game()
  tab.set_frame_rate(4)
  choose_lesson(tab, 8)

  // Ten marbles make the longest row of a lesson, and the last has all three sentences of a miss.
  helpers.roll_several(tab, 10)
  wait(6s)
  tab.click("Back to the wheel")
  for (width, height) in [
    (800, 390), (667, 375), (568, 320), (932, 430), (360, 640), (320, 568), (768, 1024),
    (1280, 800),
  ] {
    tab.resize(width, height)
    tab.press("l")
    wait(500ms)
    screen = BoundingBox { x: 0.0, y: 0.0, width: F64(width), height: F64(height) }
    replay = [helpers.past_room, "Moment", "Play", css("#readout"), "Close"]
    expect_apart(tab, replay, screen)
    expect helpers.review(tab).ends_with("short.")

    // The longest readouts are of a marble on the wheel, and they mustn't move the slider.
    slider = tab.bounding_box("Moment")
    tab.type("Moment", "100")
    expect tab.bounding_box("Moment") == slider

    tab.click("What if")
    wait(1s)
    trial = ["Wheel", "Turn"].map(label => css("dialog [aria-label={label}]"))
      + [css("#outcome"), "Use this shot"]
    expect_apart(tab, replay + trial + [css("#past-clay")], none)
    expect_apart(tab, trial, tab.bounding_box(css(".study")))
    expect_apart(tab, replay + [css(".study")], screen)
    expect tab.bounding_box(helpers.past_room).height >= 200.0
    expect not tab.overflows_horizontally(css(".study"))
    tab.press("escape")
  }
}

// None of these covers another, and they're all within the frame, to a pixel, if there is one.
fn expect_apart(tab: BrowserTab, targets: [Text], frame: BoundingBox?) {
  boxes = targets.map(target => tab.bounding_box(target)).map(box => BoundingBox {
    x: box.x + 0.5,
    y: box.y + 0.5,
    width: box.width - 1.0,
    height: box.height - 1.0,
  })

  for i, box in boxes {
    if frame is some(outer) {
      expect (targets[i], outer, is_inside(box, outer)) == (targets[i], outer, true)
    }

    expect (targets[i], boxes[..i].filter(other => other.overlaps(box))) == (targets[i], [])
  }
}
