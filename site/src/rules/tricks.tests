fn rest_for(edit tricks: Tricks, ms: Int) {
  for _ in 0..ms / tick_ms { tricks.rest() }
}

test "a repeated trick weakens to nothing, and leaves the others fresh" {
  var tricks = Tricks()
  for power in [100, 75, 50, 25, 0, 0] { expect tricks.perform(:left_ear) == power }
  expect tricks.power(:right_ear) == 100
}

test "a trick comes back only once it has been left alone" {
  var tricks = Tricks()
  _ = tricks.perform(:tail)
  rest_for(edit tricks, 1_500)
  expect tricks.perform(:tail) == 75
  rest_for(edit tricks, 1_500)
  expect tricks.power(:tail) == 50
  rest_for(edit tricks, 2_000)
  expect tricks.power(:tail) == 70
  rest_for(edit tricks, 3_000)
  expect tricks.power(:tail) == 100
}
