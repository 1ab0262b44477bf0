import test_tabs { BrowserTab, css, wait }
import ../helpers {
  choose_lesson, chosen_cup, coach, cup_drawn_at, is_floor_bare, news, open_free_play, past_room,
  place_cup, review,
}
import ../picture/readback { Twins }
import ../rules/lessons { Lesson, first_ramp }

with test_tabs

test "any cup can be chosen and moved by keyboard, and the others stay where they are" {
  tab = open_free_play()
  expect chosen_cup(tab) == "cobalt 30°"
  for wanted in ["celadon 90°", "honey 150°", "plum 210°", "ivory 270°", "oxblood 330°"] {
    tab.press_in("Cup", "down")
    expect chosen_cup(tab) == wanted
  }

  for _ in 0..3 { tab.press("up") }
  wait(200ms)
  expect cup_drawn_at(tab, 150) == 2 and not is_floor_bare(tab, 150) and is_floor_bare(tab, 175)
  tab.press("tab")
  for _ in 0..25 { tab.press("right") }
  wait(200ms)
  expect chosen_cup(tab) == "honey 175°" and is_floor_bare(tab, 150)
  for cup, place in [30, 90, 175, 210, 270, 330] { expect cup_drawn_at(tab, place) == cup }
}

test "Place shows where a cup really went, and an arrow key takes it past its neighbor" {
  tab = open_free_play()
  for _ in 0..2 {
    tab.type("Place", "85")
    expect chosen_cup(tab) == "cobalt 70°" and tab.value("Place") == "70"
  }

  for (key, place) in [("right", 110), ("right", 111), ("left", 110), ("left", 70), ("home", 0)] {
    tab.press_in("Place", key)
    expect chosen_cup(tab) == "cobalt {place}°" and tab.value("Place") == "{place}"
  }

  tab.press("end")
  expect chosen_cup(tab) == "cobalt 359°"
}

test "a pointer that creeps along Place takes a cup past its neighbor just once" {
  set_time_limit(120s)
  tab = open_free_play()
  tab.type("Place", "60")
  box = tab.bounding_box("Place")
  tab.point_at("Place", box.width * 0.2, box.height / 2.0)
  tab.pointer_down()
  var places = List<Int>()
  for i in 0..60 {
    tab.point_at("Place", box.width * (0.2 + 0.0025 * F64(i)), box.height / 2.0)
    places.push(tab.value("Place").to_int() else panic("the place is a whole number"))
  }

  expect places == places.sorted() and places.has(70) and places.has(110)
}

test "the game's keys still work once a cup has been chosen" {
  tab = open_free_play()
  tab.press_in("Cup", "h")
  tab.press("k")
  wait(1s)
  expect helpers.rpm(tab) == 23 and chosen_cup(tab) == "honey 150°"
}

test "a cup that's put where a marble fell catches the next, as the coach says it will" {
  set_time_limit(240s)
  var twins = Twins(:free_play)
  tab = twins.tab
  twins.spin_to_80()
  twins.roll(first_ramp)
  twins.run_to_the_end()
  expect news(tab) == "Marble 1 made 3 loops and fell on the floor."

  tab.click("Start over")
  twins.model = Lesson.free_play.start()
  twins.spin_to_80()
  expect coach(tab) == "This would make 3 loops, then hit the floor."
  place_cup(tab, "Plum", 231)
  expect coach(tab) == "Roll now: 3 loops, then the Plum cup!"
  twins.roll(first_ramp)
  twins.run_to_the_end()
  expect news(tab) == "Marble 1 made 3 loops and landed in the Plum cup."
}

test "a cup catches nothing where it stood, and a miss is measured to where it was at the time" {
  set_time_limit(240s)
  var twins = Twins(:free_play)
  tab = twins.tab
  twins.spin_to_70()
  expect coach(tab) == "Roll now: 2 loops, then the Plum cup!"
  place_cup(tab, "Plum", 231)
  twins.roll(first_ramp)
  twins.run_to_the_end()
  expect news(tab) == "Marble 1 made 2 loops and fell on the floor."

  tab.type("Place", "180")
  tab.press("l")
  wait(250ms)
  expect review(tab) == "{news(tab)} It came down 20° counterclockwise of the Plum cup."
  expect cup_drawn_at(tab, 231, canvas: past_room) == 3
  expect is_floor_bare(tab, 180, canvas: past_room)
}

test "Start over leaves the cups where they are, but a lesson or a reload puts them back" {
  is_reloaded = each(false, true)
  tab = open_free_play()
  place_cup(tab, "Plum", 231)
  tab.click("Start over")
  wait(200ms)
  expect chosen_cup(tab) == "plum 231°" and cup_drawn_at(tab, 231) == 3
  expect helpers.tally(tab) == "12 in hand"
  tab.type("Place", "235")
  expect chosen_cup(tab) == "plum 235°"

  if is_reloaded {
    tab.reload()
    tab.click("Take the wheel")
  } else {
    choose_lesson(tab, 1)
  }

  expect not tab.is_visible("Cup") and not tab.is_visible("Place")
  tab.click("Free play")
  expect tab.is_visible("Cup") and tab.is_visible("Place") and chosen_cup(tab) == "cobalt 30°"
  tab.type("Cup", "Plum")
  expect chosen_cup(tab) == "plum 210°"
}

fn foot_of(tab: BrowserTab, target: Str) -> F64 {
  tab.bounding_boxes(target).map(box => box.y + box.height).sorted().last() else panic("none shows")
}

test "at 1280 by 800, free play shows every control and the riding view without scrolling" {
  tab = open_free_play()
  tab.resize(1280, 800)
  expect tab.texts(css(".advice"))[0].contains("Move the cups")
  (cup, place) = (tab.bounding_box("Cup"), tab.bounding_box("Place"))
  expect cup.x + cup.width <= place.x and (cup.y - place.y).abs() < cup.height

  // The clay is 0.6 m across, in a square of 0.63 m.
  ride = tab.bounding_box(css("#clay"))
  expect min(ride.width, ride.height) * 0.6 / 0.63 >= 150.0
  padding = 0.9 * 16.0
  expect foot_of(tab, css("aside > *")) + padding <= 800.5

  tab.press_in("Wet sponge", "space")
  expect tab.bounding_box(css("h2")).y > tab.bounding_box(css("aside")).y
  expect foot_of(tab, css("button, input, select")) <= 800.0
}
