import random
import ./rules/players { press_at_random }
import ./rules/river { Crossing }

test "the lunch hint shows while he's stopped at the reeds, and goes when he's tickled" {
  var race = Race(:dawn, each(0..3))
  while race.clock_ms < 1_000 or race.ox.speed > 20.0 or race.is_wave_near() { _ = race.tick() }
  expect hint_for(race, none) == :eating

  race.send_rat(:tail)
  for _ in 0..200 { _ = race.tick() }
  expect hint_for(race, none) != :eating and race.ox.speed > 100.0
}

test "the wave hint shows for a second before any sweep" (crossing: Crossing, seed: u32) {
  set_time_limit(240s)
  var race = Race(crossing, seed), rng = random.new(seed), warned_ms = 0
  while race.rat is :riding(_) {
    expect race.clock_ms < 150_000
    warned_ms = if hint_for(race, none) == :wave { warned_ms + 5 } else { 0 }
    press_at_random(edit race, edit rng)
    if race.tick().has(:swept) { expect warned_ms >= 1_000 }
  }
}

test "the eddy hint shows when he's driven into one" {
  var race = Race(:dawn, 0), rng = random.new(1)
  while not race.river.has(:eddy, race.ox.mouth())
      or race.is_wave_near()
      or not race.has_footing() {
    expect not race.ox.is_ashore()
    press_at_random(edit race, edit rng)
    _ = race.tick()
  }

  expect hint_for(race, none) == :eddy
}
