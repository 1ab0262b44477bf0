// Both of a replay's pictures show the round as it was at that moment, and nothing later.
import test_tabs { wait }
import ../helpers { color_in_room, past_room, readout }
import ../rules/lessons { first_ramp }
import ../rules/plane { Vec, vec }
import ../rules/ramp { Ramp }
import ../rules/round { Round }
import ./readback { Picture, Twins, scattered }
import ./smears { is_on_edge, looks_wet }
import ./tracks {
  glass_colors, is_clear_of, looks_bare, looks_like, marble_sides, shown_path, track_colors,
}

with test_tabs

// A few of the points, from the first to the last.
fn few(points: [Vec], count: Int) -> List<Vec> {
  if points.size <= count { return points.list() }
  List.filled_by(count, i => points[i * (points.size - 1) / (count - 1)])
}

// Moves the slider to where `past` was in this marble's roll, and reads both pictures back.
fn expect_replayed(now: Twins, past: Round, number: Size) {
  now.tab.type("Moment", "{past.marbles[number].age}")
  wait(250ms)
  expect_shown(now, past, number)
}

fn expect_shown(now: Twins, past: Round, number: Size) {
  then = Twins { tab: now.tab, model: past }
  made = past.marbles.map(rolled => rolled.track.map(mark => mark.on_clay))
  for picture in [Picture.room, Picture.ride] {
    sight = then.sight(picture, is_replay: true)
    paths = past.marbles.map(rolled => if picture == :room {
      shown_path(rolled, rolled.number == number).map(point => then.on_clay(point))
    } else {
      []
    })

    for i, rolled in past.marbles {
      fine = rolled.track.filter(mark => mark.contact == :rolling).map(mark => mark.on_clay)
      track = few(fine, 30).filter(
        point => then.is_in_the_open(picture, point)
          and is_clear_of(made, point, except: i)
          and is_clear_of(paths, point)
      )
      missing =
        few(track, 2).filter(point => not looks_like(sight.color(point), track_colors[i % 6]))
      expect (picture, i, missing) == (picture, i, [])
    }

    path = few(paths[number], 30).filter(point => then.is_in_the_open(picture, point))
    expect few(path, 4).all(point => looks_like(sight.color(point), glass_colors[number % 6]))

    // The tracks that were still to come are where something later would show.
    to_come = now.model.marbles.flat_map(rolled => few(rolled.track.map(mark => mark.on_clay), 8))
    clear = (to_come + scattered(400)).filter(
      point => then.is_in_the_open(picture, point)
        and is_clear_of(made + paths, point)
        and not is_on_edge(past.studio.clay, point)
    )
    expect clear.size >= 10
    wrong = few(clear, 24).filter(
      point => not looks_bare(sight.color(point))
        or looks_wet(sight, picture, point) != (past.studio.clay.surface_at(point) == :wet)
    )
    expect (picture, wrong) == (picture, [])
  }

  expect_marbles(then)
}

// In the riding view, a marble is at the end of its track.
fn expect_marbles(then: Twins) {
  ride = then.sight(:ride, is_replay: true)
  for i, rolled in then.model.marbles {
    at = rolled.ball.position
    is_crowded = then.model.marbles.any(
      other => other.number != i and (other.ball.position - at).length() < 0.06
    )
    if rolled.stage != :on_wheel or is_crowded { continue }
    mark = rolled.track.last() else continue
    for side in marble_sides {
      expect looks_like(ride.color(mark.on_clay + vec(side, 0.0)), glass_colors[i % 6])
      if at.x < 0.08 or at.y < -0.05 {
        seen = color_in_room(then.tab, at + vec(side, 0.0), height: 0.0135, canvas: past_room)
        expect looks_like(seen, glass_colors[i % 6])
      }
    }
  }
}

fn shows_dial(twins: Twins) -> Bool {
  color_in_room(twins.tab, vec(-0.39, -0.27), height: -0.095, canvas: past_room).r > 200
}

test "an earlier marble's replay has none of what was done afterward" {
  set_time_limit(240s)
  var twins = Twins(:free_play)
  twins.spin_to_70()
  twins.roll(first_ramp)
  released = copy twins.model
  twins.start_film()
  twins.run_to_the_end()
  film = [released] + twins.end_film()
  twins.toggle_sponge()
  twins.hold_sponge(vec(0.0, -0.2), 7)
  twins.toggle_sponge()
  twins.tilt(4)
  twins.reverse()
  twins.kick()
  twins.roll(Ramp { ..first_ramp, around: 180, aim: 0 })
  twins.run_to_the_end()
  twins.tab.press("l")
  wait(250ms)
  expect shows_dial(twins)

  twins.tab.click("Marble 1")
  expect readout(twins.tab) == "10.59 s · 41 rpm · 2 loops · in the Plum cup"
  for frame in [42, 20, 0] { expect_replayed(twins, film[frame], 0) }
  expect not shows_dial(twins)
  expect color_in_room(twins.tab, vec(0.16, 0.0), height: 0.03, canvas: past_room).g > 140

  twins.tab.click("Play")
  wait(2s)
  twins.tab.click("Pause")
  var played_to = copy film[0]
  for _ in 0..helpers.moment(twins.tab) { _ = played_to.advance() }
  expect played_to.marbles[0].age > 200
  wait(250ms)
  expect_shown(twins, played_to, 0)
}

test "a crowded round is replayed as it was, whether the slider comes forward or backward" {
  set_time_limit(240s)
  var twins = Twins(:free_play)
  for _ in 0..4 { twins.kick() }
  while twins.model.studio.wheel.foot != :lifted or twins.model.studio.wheel.rpm > 80.0 {
    twins.run(1)
  }

  twins.start_film()
  for i in 0..12 {
    while not twins.model.can_release() { twins.run(1) }
    twins.roll(first_ramp)
    match i {
      2 | 11 => twins.kick()
      3 => twins.brake()
      5 => {
        twins.toggle_sponge()
        twins.hold_sponge(vec(0.0, -0.1), 2)
        twins.toggle_sponge()
      }
      7 => twins.tilt(4)
      10 => twins.reverse()
      else => {}
    }
  }

  twins.run_to_the_end()
  film = twins.end_film()
  twins.tab.press("l")
  longest = twins.model.marbles.max_by(rolled => rolled.age) else panic("there are twelve")
  for number in [longest.number, 10] {
    twins.tab.click("Marble {number + 1}")
    roll = film.filter(past => past.marbles.get(number)?.stage.is_end() == false)
    for past in [roll[roll.size / 2], roll[0], roll[roll.size - 1]] {
      expect_replayed(twins, past, number)
      expect shows_dial(twins) == (past.studio.tilt.tenths > 0)
    }
  }
}

test "a shot's own ramp always shows, and a later marble's shows faintly while that's on it" {
  set_time_limit(120s)
  var twins = Twins(:free_play)
  twins.roll(first_ramp)
  twins.run(4)
  twins.roll(Ramp { around: 180, reach: 100, aim: 0, speed: 19 })
  twins.run_to_the_end()
  twins.tab.press("l")
  twins.tab.click("Marble 1")
  for (moment, is_on_ramp) in [(120, false), (121, true), (192, false)] {
    twins.tab.type("Moment", "{moment}")
    wait(250ms)
    own = color_in_room(twins.tab, vec(0.16, 0.0), height: 0.03, canvas: past_room)
    later = color_in_room(twins.tab, vec(0.004, -0.14), height: 0.03, canvas: past_room)
    expect own.g > 140 and later.g < 140 and (later.g > 108) == is_on_ramp
  }
}
