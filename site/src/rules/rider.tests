// Sends him, and returns how long it is until he does the trick.
fn time_to(edit rider: Rider, trick: Trick) -> Int {
  rider.send(trick)
  var ms = 0
  while rider.scamper() != trick { ms += tick_ms }
  ms
}

test "he runs from the tail to an ear by way of the horns" {
  var rider = Rider()
  expect time_to(edit rider, :tail) == 520
  expect time_to(edit rider, :tail) == 0
  expect time_to(edit rider, :left_ear) == 700
  expect rider.offset() == Perch.left_ear.spot
}

test "a rat who has dangled a peach is on the horns, as one who has patted them is" {
  var rider = Rider()
  _ = time_to(edit rider, :tail)
  expect time_to(edit rider, each(Trick.horns, Trick.peach)) == 520 and rider == Rider()
}

test "he never jumps, however often he's sent somewhere else" (orders: List<(Trick, u8)>) {
  var rider = Rider()
  for (trick, ticks) in orders {
    rider.send(trick)
    for _ in 0..ticks {
      before = rider.offset()
      if rider.scamper() is some(done) { expect done == trick and before == perch_for(trick).spot }
      expect before.distance_to(rider.offset()) < 3.0
    }
  }
}

test "a wave sweeps him off the ears and the tail, but not the horns" (trick: Trick) {
  var rider = Rider()
  _ = time_to(edit rider, trick)
  expect rider.meet_wave() == (trick is not :horns | :peach)
}

test "on his way to the tail, he's safe until he's halfway" {
  (ms, is_swept) = each((260, false), (265, true))
  var rider = Rider()
  rider.send(:tail)
  for _ in 0..ms / tick_ms { _ = rider.scamper() }
  expect rider.meet_wave() == is_swept
}

test "once he's swept off, he can do nothing until he has climbed back" {
  var rider = Rider()
  _ = time_to(edit rider, :left_ear)
  expect rider.meet_wave()
  for _ in 0..2_500 / tick_ms {
    expect not rider.meet_wave()
    rider.send(:tail)
    expect rider.scamper() is none
  }

  expect time_to(edit rider, :horns) == 520
}
