// Every marble is drawn where it is, and its track and its path where it went, and nowhere else.
import test_tabs { TestColor, wait }
import ../helpers { color_in_room }
import ../rules/friction { Contact }
import ../rules/marble { Marble }
import ../rules/plane { Vec, vec }
import ../rules/ramp { Ramp }
import ./readback { Picture, Sight, Twins, scattered }

with test_tabs

// The colors of the marbles, in the order that they're rolled, and the paler ones of their tracks.
pub const glass_colors = [0x6cc4ff, 0xffd84d, 0x5fe3b0, 0xff8fb8, 0xfffaf0, 0xb79bff]
pub const track_colors = [0x9fdcff, 0xffe27a, 0x9cf0c8, 0xffc2d9, 0xfff6e6, 0xcfbcff]

// This allows for the room's shading, which dims a color but hardly changes its hue.
pub fn looks_like(seen: TestColor, wanted: Int) -> Bool {
  (r, g, b) = (wanted >> 16, (wanted >> 8) & 255, wanted & 255)
  brightest = max(seen.r, max(seen.g, seen.b))
  brightest >= 170
    and [(seen.r, r), (seen.g, g), (seen.b, b)].all(
      ((got, part)) => (got * max(r, max(g, b)) / brightest - part).abs() <= 22
    )
}

// Neither the clay nor the plate's glaze has as much green as any line.
pub fn looks_bare(seen: TestColor) -> Bool {
  seen.g < 140 or (seen.g < 165 and seen.r > seen.b + 50 and seen.g > seen.b)
}

fn distance_to(line: [Vec], point: Vec) -> F64 {
  var nearest = 1.0
  for i in 1..line.size {
    (step, offset) = (line[i] - line[i - 1], point - line[i - 1])
    share = (offset.dot(step) / max(step.length_squared(), 1e-18)).clamp(0.0, 1.0)
    nearest = min(nearest, (offset - step * share).length())
  }

  nearest
}

// A free round in which all twelve have been rolled, so that there's no dotted line.
fn play_crowd() -> Twins {
  var twins = Twins(:free_play)
  twins.kick()
  for i in 0..12 {
    twins.roll(Ramp { around: 90, reach: 0, aim: 110 * i % 360, speed: if i < 8 { 20 } else { 8 } })
    twins.run(if i < 11 { 3 } else { 13 })
  }

  twins.freeze()
  twins
}

// The featured marble is the latest, or in a replay the chosen one. Its whole path is shown, and
// the last two seconds of any other's that's going.
pub fn shown_path(rolled: Marble, is_featured: Bool) -> List<Vec> {
  path = rolled.track.map(mark => mark.in_room)
  if is_featured { return path }
  if rolled.stage.is_end() { [] } else { path[max(0, path.size - 240)..] }
}

// All that should be on a picture, at its place on the clay. The lists go by the marbles' numbers.
data Expected { tracks: List<List<Vec>>, paths: List<List<Vec>> }

fn expected_in(twins: Twins, picture: Picture) -> Expected {
  latest = twins.model.marbles.size - 1
  Expected {
    tracks: twins.model.marbles.map(rolled => rolled.track.map(mark => mark.on_clay)),
    paths: twins.model.marbles.map(rolled => if picture == :room {
      shown_path(rolled, rolled.number == latest).map(point => twins.on_clay(point))
    } else {
      []
    }),
  }
}

pub fn is_clear_of(lines: [List<Vec>], point: Vec, except: Int = -1) -> Bool {
  for number, line in lines {
    if number != except and distance_to(line, point) < 0.007 { return false }
  }

  true
}

// Five of the points, from the first to the last, of which there have to be plenty.
fn samples(points: [Vec]) -> List<Vec> {
  expect points.size >= 20
  List.filled_by(5, i => points[i * (points.size - 1) / 4])
}

fn expect_tracks(twins: Twins, picture: Picture, sight: Sight, expected: Expected) {
  for number, rolled in twins.model.marbles {
    var line = List<Vec>()
    for i in 1..rolled.track.size - 1 {
      point = rolled.track[i].on_clay
      is_fine = rolled.track[i..i + 2].all(mark => mark.contact == :rolling)
      if is_fine
          and twins.is_in_the_open(picture, point)
          and is_clear_of(expected.tracks, point, except: number)
          and is_clear_of(expected.paths, point) {
        line.push(point)
      }
    }

    missing =
      samples(line).filter(point => not looks_like(sight.color(point), track_colors[number % 6]))
    expect (picture, number, missing) == (picture, number, [])
  }
}

fn expect_bare(twins: Twins, picture: Picture, sight: Sight, expected: Expected, points: [Vec]) {
  clear = points.filter(
    point => twins.is_in_the_open(picture, point)
      and is_clear_of(expected.tracks, point)
      and is_clear_of(expected.paths, point)
  )
  expect clear.size >= 20
  expect (picture, clear.filter(point => not looks_bare(sight.color(point)))) == (picture, [])
}

test "each of twelve marbles leaves its own track in all three pictures, and the rest is bare" {
  set_time_limit(180s)
  twins = play_crowd()

  // In a smaller window, a track in the riding view is too fine to be sure of filling a pixel.
  twins.tab.resize(2048, 1100, pixel_ratio: 2.0)
  wait(250ms)
  for picture in Picture.all {
    (sight, expected) = (twins.sight(picture), expected_in(twins, picture))
    expect_tracks(twins, picture, sight, expected)
    expect_bare(twins, picture, sight, expected, scattered(120))
  }
}

test "the room shows the latest marble's whole path, a tail for each that's rolling, and no more" {
  set_time_limit(180s)
  twins = play_crowd()
  (sight, expected) = (twins.sight(:room), expected_in(twins, :room))
  marbles = twins.model.marbles
  expect marbles.count(rolled => rolled.stage == :on_wheel and rolled.track.size > 300) >= 3
  for number, path in expected.paths {
    if path.is_empty() { continue }
    line = path.filter(
      point => twins.is_in_the_open(:room, point)
        and is_clear_of(expected.paths, point, except: number)
    )
    missing =
      samples(line).filter(point => not looks_like(sight.color(point), glass_colors[number % 6]))
    expect (number, missing) == (number, [])
  }

  var passed = List<Vec>()
  for rolled in marbles {
    for i in 0..rolled.track.size by 12 { passed.push(twins.on_clay(rolled.track[i].in_room)) }
  }

  expect_bare(twins, :room, sight, expected, passed)
}

// A marble has its own color at these distances to the right of its middle, which no line could
// reach across.
pub const marble_sides = [-0.0065, 0.0095]

fn shows_marble(twins: Twins, number: Size, position: Vec, height: F64) -> Bool {
  marble_sides.all(
    side => looks_like(
      color_in_room(twins.tab, position + vec(side, 0.0), height: height + 0.0135),
      glass_colors[number % 6],
    )
  )
}

test "each marble is drawn where it is: on the wheel, on the floor, or in its cup and no other" {
  set_time_limit(180s)
  twins = play_crowd()
  expect helpers.tally(twins.tab) == "0 in hand · 3 rolling · 3 in cups · 6 on the floor"
  (cups, ride) = (twins.model.studio.cups.all, twins.sight(:ride))
  for number, rolled in twins.model.marbles {
    (position, height) = (rolled.ball.position, rolled.ball.height)
    expect (number, shows_marble(twins, number, position, height)) == (number, true)
    if rolled.stage == :on_wheel {
      for side in marble_sides {
        expect looks_like(
          ride.color(twins.on_clay(position) + vec(side, 0.0)),
          glass_colors[number % 6],
        )
      }
    }

    if rolled.stage is :in_cup(own) {
      for i, cup in cups {
        expect shows_marble(twins, number, position - cups[own].center + cup.center, height)
          == (i == own)
      }
    }
  }
}

test "a marble that waits is drawn at the ramp's lip and counted as rolling, and the coach says so" {
  set_time_limit(180s)
  var twins = Twins(:free_play), waiters = Set<Size>()
  for _ in 0..4 { twins.kick() }
  twins.run(7)
  expect helpers.rpm(twins.tab) == 90
  while twins.model.in_hand() > 0 {
    twins.roll(Ramp { around: 90, reach: 0, aim: 270, speed: 5 })
    twins.run(3)
    number = twins.model.marbles.size - 1
    while twins.model.marbles[number].is_waiting() {
      expect helpers.coach(twins.tab) == "Waiting for a clear spot."
        and twins.tab.is_disabled("Roll")
      expect helpers.tally(twins.tab).starts_with("{11 - number} in hand · {number + 1} rolling")
      expect shows_marble(twins, number, vec(0.016, 0.0), 0.03)
      _ = waiters.add(number)
      twins.run(1)
    }

    expect helpers.coach(twins.tab) != "Waiting for a clear spot."
    twins.run(1)
  }

  expect waiters.size > 0
}

// The second marble's smudge is redder than the glaze, and yellower than firm or wet clay.
fn looks_smudged(seen: TestColor) -> Bool {
  seen.r > 110 and 20 * (seen.g - seen.b) > 9 * (seen.r - seen.b)
}

test "a later marble's track is broad just where it slipped, in all three pictures" {
  set_time_limit(180s)
  var twins = Twins(:wet_ring)
  twins.roll(Ramp { around: 90, reach: 200, aim: 90, speed: 35 })
  twins.run(6)
  twins.kick()
  twins.kick()
  twins.roll(Ramp { around: 90, reach: 80, aim: 180, speed: 20 })
  twins.run(16)
  twins.roll(readback.parked)
  twins.freeze()
  track = twins.model.marbles[1].track
  for picture in Picture.all {
    (sight, expected) = (twins.sight(picture), expected_in(twins, picture))
    for contact in Contact.all {
      // These are 3 mm to one side of the track, which is outside a fine line and inside a smudge.
      var beside = List<Vec>()
      for i in 2..track.size - 2 {
        (from, to) = (track[i - 1].on_clay, track[i].on_clay)
        point = from.mix(to, 0.5) + (to - from).perpendicular().normalize_or_zero() * 0.003
        is_steady = track[i - 2..i + 2].all(mark => mark.contact == contact)
        if is_steady
            and twins.is_in_the_open(picture, point)
            and is_clear_of(expected.tracks, point, except: 1)
            and is_clear_of(expected.paths, point) {
          beside.push(point)
        }
      }

      wrong =
        samples(beside).filter(point => looks_smudged(sight.color(point)) != (contact == :slipping))
      expect (picture, contact, wrong) == (picture, contact, [])
    }
  }
}

test "a track that's painted a frame at a time has no gaps" {
  set_time_limit(180s)
  var twins = Twins(:free_play)
  for _ in 0..3 { twins.kick() }
  twins.roll(Ramp { around: 270, reach: 200, aim: 180, speed: 10 })
  twins.run(5)
  twins.freeze()

  // These are between the marks of several frames, which are far enough apart for a gap to show.
  track = twins.model.marbles[0].track
  sight = twins.sight(:ride)
  for i in 5..65 {
    (from, to) = (track[i - 1].on_clay, track[i].on_clay)
    expect (to - from).length() > 0.005
    expect not looks_bare(sight.color(from.mix(to, 0.5)))
  }
}
