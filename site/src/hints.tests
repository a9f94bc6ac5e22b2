test "the lunch hint shows while he's stopped at the reeds, and goes when he's tickled" {
  var race = Race(:dawn, each(0..3))
  while race.clock_ms < 1_000 or race.ox.speed > 20.0 or race.is_wave_near() { _ = race.tick() }
  expect hint_for(race, none) == :eating

  race.send_rat(:tail)
  for _ in 0..200 { _ = race.tick() }
  expect hint_for(race, none) != :eating and race.ox.speed > 100.0
}
