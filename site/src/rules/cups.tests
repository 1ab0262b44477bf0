import ./plane { vec }

test "a marble is caught by the cup that it comes down in, and not by one that it's beside" {
  cups = Cups.of([Cup(0, 1), Cup(90, 1)]) else panic("these are far apart")
  expect cups.catching(vec(0.0, 0.358)) == 0
  expect cups.catching(vec(0.358, 0.055)) == 1
  expect cups.catching(vec(0.358, 0.06)) is none

  // This is inside the square round the cup's mouth, but outside the mouth.
  expect cups.catching(vec(0.358 + 0.05, 0.05)) is none
}

test "cups that would overlap can't be set out" {
  expect Cups.of([Cup(0, 1), Cup(180, 1), Cup(350, 1)]) is none
  expect Cups.of([Cup(0, 1), Cup(30, 1)]) is not none
}

test "two cups have room 20° apart and not 19°, anywhere round the rim" {
  for place in 0..360 {
    expect Cups.of([Cup(place, 0), Cup((place + 20) % 360, 0)]) is not none
    expect Cups.of([Cup(place, 0), Cup((place + 19) % 360, 0)]) is none
  }
}

fn set_out(places: [Bearing]) -> Cups {
  Cups.of(places.map(place => Cup(place, 0))) else panic("these are far apart")
}

// Where the first of these cups ends up.
fn sent_to(places: [Bearing], wanted: Bearing) -> Bearing {
  var standing = set_out(places)
  standing.move(0, wanted)
  standing.all[0].bearing
}

test "a cup that's moved catches marbles at its new place, and not at its old one" {
  var standing = set_out([0, 180])
  standing.move(0, 270)
  expect standing.catching(vec(-0.358, 0.0)) == 0 and standing.catching(vec(0.0, 0.358)) is none
  expect standing.catching(vec(0.0, -0.358)) == 1
}

test "a cup stops against another, until the far side is nearer" {
  expect [70, 71, 90, 91, 110, 111].map(to => sent_to([30, 90], to)) == [70, 70, 70, 110, 110, 111]
  expect sent_to([150, 90], 90) == 110

  // There's no room between these two, which stand on either side of the top.
  expect [0, 9, 11].map(to => sent_to([180, 355, 25], to)) == [335, 335, 45]

  // This gap is just wide enough.
  expect sent_to([180, 340, 20], 15) == 0
}

test "a step takes a cup one degree on, or past any cups that are in its way" {
  standing = set_out([335, 355, 25])
  expect standing.next_place(0, -1) == 334 and standing.next_place(0, 1) == 45
  expect standing.next_place(2, -1) == 24 and standing.next_place(1, -1) == 315
}

test "however the cups are moved, each goes as near as it can while keeping 20° from the rest" (
  moves: List<(u8, Bearing)>,
) {
  var places: List<Bearing> = [30, 90, 150, 210, 270, 330]
  var standing = set_out(places)
  for (pick, wanted) in moves {
    number = Int(pick) % 6
    standing.move(number, wanted)
    others = places.filter(place => place != places[number])
    free = List.filled_by(360, i => i).filter(i => others.all(other => gap(i, other) >= 20))
    places[number] = standing.all[number].bearing
    expect standing == set_out(places) and free.has(places[number])
    expect gap(places[number], wanted) == free.map(place => gap(place, wanted)).min()
  }
}

fn gap(a: Int, b: Int) -> Int { min((a - b).floor_mod(360), (b - a).floor_mod(360)) }
