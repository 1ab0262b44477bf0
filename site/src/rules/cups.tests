import ./plane { vec }

test "a marble is caught by the cup that it comes down in, and not by one that it's beside" {
  cups = Cups.of([Cup(0, 1), Cup(90, 1)]) else panic("these are far apart")
  expect cups.catching(vec(0.0, 0.358)) == 0
  expect cups.catching(vec(0.358, 0.055)) == 1
  expect cups.catching(vec(0.358, 0.06)) is none

  // This is inside the square round the cup's mouth, but outside the mouth.
  expect cups.catching(vec(0.358 + 0.05, 0.05)) is none
}

test "cups that would overlap can't be set out" {
  expect Cups.of([Cup(0, 1), Cup(180, 1), Cup(350, 1)]) is none
  expect Cups.of([Cup(0, 1), Cup(30, 1)]) is not none
}
