import ./rules/players { Player }
import ./rules/point { Point }
import ./rules/race { among, swap_river, tick_for, tick_until_ox_at }
import ./rules/river { Crossing, River, Wave }

test "the lunch hint shows while he's stopped at the reeds, and goes when he's tickled" {
  var race = Race(:dawn, each(0..3))
  while race.clock_ms < 1_000 or race.ox.speed > 20.0 or race.is_wave_near() { _ = race.tick() }
  expect hint_for(race, none) == :eating

  race.send_rat(:tail)
  for _ in 0..200 { _ = race.tick() }
  expect hint_for(race, none) != :eating and race.ox.speed > 100.0
}

test "the wave hint shows for a second before any sweep" (crossing: Crossing, seed: u32) {
  set_time_limit(240s)
  var race = Race(crossing, seed), player = Player(:blind, seed: seed), warned_ms = 0
  while race.rat is :riding(_) {
    warned_ms = if hint_for(race, none) == :wave { warned_ms + 5 } else { 0 }
    if player.play_tick(edit race).has(:swept) { expect warned_ms >= 1_000 }
  }
}

test "the eddy hint shows when he's driven into one" {
  var race = Race(:dawn, 0), player = Player(:blind, seed: 1)
  while not race.river.has(:eddy, race.ox.mouth())
      or race.is_wave_near()
      or not race.has_footing() {
    expect not race.ox.is_ashore()
    _ = player.play_tick(edit race)
  }

  expect hint_for(race, none) == :eddy
}

test "hints teach picking as a peach nears, and then dangling, each until he has done it" {
  spots = [2_000.0, 2_400.0, 3_600.0].map(y => Point { x: -150.0, y })
  var race = among(River {}, spots, standing_on: :left_ear)
  for (y, hint) in [(1_400.0, none), (1_600.0, some(Hint.pick)), (2_000.0, some(Hint.dangle))] {
    _ = tick_until_ox_at(edit race, y)
    expect hint_for(race, none) == hint
  }

  _ = tick_until_ox_at(edit race, 2_400.0)
  race.send_rat(:peach)
  _ = tick_for(edit race, 200)
  for _ in 0..10 {
    expect race.peaches.carried() == 1 and hint_for(race, none) is none
    _ = tick_for(edit race, 500)
  }
}

test "a wave's warning and the leap's come before either lesson" {
  (y, is_carrying, expected) = each(
    (2_000.0, false, Hint.wave),
    (2_000.0, true, Hint.wave),
    (7_510.0, false, Hint.aim),
    (7_510.0, true, Hint.aim),
  )
  var spots: List<Point> = [Point { x: 300.0, y: y + 200.0 }]
  if is_carrying { spots.push(Point { x: -92.0 }) }
  var race = among(River { waves: [Wave { id: 0, y: 4_700.0 }] }, spots, standing_on: :left_ear)
  _ = race.tick()
  race.send_rat(:horns)
  _ = tick_until_ox_at(edit race, y)
  expect peach_lesson(race) == if is_carrying { :dangle } else { :pick }
  expect hint_for(race, none) == expected
}

// The last wave there can be is 1,000 ahead as the ox passes 6,700, and a chase gets him to where
// the leap opens before it has cleared his tail.
test "a wave's warning lasts until it has passed, even if a chase has opened the leap by then" {
  var race = among(River {}, [Point { x: -92.0 }], standing_on: :left_ear)
  _ = tick_until_ox_at(edit race, 6_450.0)
  race.send_rat(:peach)
  _ = tick_until_ox_at(edit race, 6_700.0)
  swap_river(edit race, River { waves: [Wave { id: 0, y: 7_695.0 }] })
  _ = tick_until_ox_at(edit race, 7_350.0)
  race.send_rat(:tail)
  var last_hint: Hint? = none
  while race.has_footing() {
    expect not race.ox.is_ashore()
    last_hint = hint_for(race, none)
    _ = race.tick()
  }

  expect race.possible_leap() is none and race.ox.at.y > 7_500.0 and last_hint == :wave
}
