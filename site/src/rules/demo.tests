test "the demo opens with marbles that are looping, and comes to an end" {
  expect start(9).marbles.count(rolled => rolled.stage == :on_wheel) == 2
  expect start(9).marbles[0].winding.loops() >= 1
  expect not is_over(start(20)) and is_over(start(60))
}
