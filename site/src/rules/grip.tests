test "a press takes the top handle that it's on, or else the nearest within 24 pixels" {
  expect handle_taken([0, 0, 0]) == 2
  expect handle_taken([0, 1100, 1101]) == 1
  expect handle_taken([1200, 1300, 2500]) == 0
  expect handle_taken([2400, 2400, 2401]) == 1
  expect handle_taken([2401]) is none and handle_taken([]) is none
}
