import ./peaches { Tally }
import ./players { Player }
import ./race {
  Event, at_lunch, dawdle, press, ready_with_two, tick_for, tick_until_ox_at, with_two,
}
import ./river { Crossing, River, Wave, shore_y }
import ./tricks { Trick }

// Lets the race run until he has finished, with his eyes shut throughout, and returns how long that
// took.
fn time_savouring(edit race: Race) -> Int {
  from_ms = race.clock_ms
  while is_savouring(race) {
    expect has_eyes_shut(race)
    _ = race.tick()
  }

  race.clock_ms - from_ms
}

test "he savours a peach for a second, from when its three seconds are up" {
  var race = ready_with_two(River {})
  _ = press(edit race, :peach)
  while not race.tick().has(:fed) { expect not is_savouring(race) }
  expect time_savouring(edit race) == 1_000
}

test "he begins as the rat leaves the horns, and starts afresh if he's fed again" {
  var race = ready_with_two(River {})
  for _ in 0..2 {
    race.send_rat(:peach)
    expect tick_for(edit race, 400) == [Event.heeded(:peach)]
    expect press(edit race, :tail) == [Event.fed] and is_savouring(race)
  }

  expect time_savouring(edit race) == 1_000
}

test "he begins as the rat takes off, and the rat lands where the ring showed" {
  var race = ready_with_two(River {})
  _ = tick_until_ox_at(edit race, shore_y - 600.0)
  _ = press(edit race, :peach)
  _ = tick_for(edit race, 1_000)
  ring = race.possible_leap()?.to else panic("the shore is near")
  expect not is_savouring(race) and race.leap() and race.tick() == [Event.fed]
  expect time_savouring(edit race) == 1_000 and race.rat == :ashore(ring)
}

test "he savours on the sand, but not once the last of the twelve has come down" {
  (dawdle_ms, savoured_ms) = each((0, 1_000), (60_000, 700))
  var race = ready_with_two(River {})
  dawdle(edit race, dawdle_ms)
  _ = tick_until_ox_at(edit race, shore_y - 400.0)
  _ = press(edit race, :peach)
  while not race.ox.is_ashore() {
    expect not is_savouring(race)
    _ = race.tick()
  }

  expect time_savouring(edit race) == savoured_ms and race.is_over() == (dawdle_ms > 0)
  expect race.peaches.tally() == Tally { fed: 1, washed_away: 0, kept: 1, missed: 14 }
}

fn expect_no_savouring_until(edit race: Race, happens: fn(Race) -> Bool) {
  while not happens(race) {
    _ = race.tick()
    expect not is_savouring(race) and race.clock_ms < 30_000
  }

  for _ in 0..200 {
    _ = race.tick()
    expect not is_savouring(race)
  }
}

test "he doesn't savour peaches that are picked and washed away" {
  var race = with_two(River { waves: [Wave { id: 0, y: 500.0 }] })
  expect_no_savouring_until(edit race, it => it.peaches.tally().washed_away == 2)
}

test "he doesn't savour a peach that he ignores, or a clump of reeds" {
  var race = at_lunch(30)
  expect press(edit race, :peach) == [Event.ignored(:peach)] and not is_savouring(race)
  expect_no_savouring_until(edit race, it => it.river.features.is_empty())
}

test "he opens his eyes from the glance before a turn until it's made, and savours on" {
  var race = ready_with_two(River {})
  _ = press(edit race, :peach)
  _ = press(edit race, each(Trick.left_ear, Trick.right_ear))
  for ms in 0..1_000 by 5 {
    // The run takes 0.18 s, the glance 0.35 s and the turn 0.25 s.
    expect is_savouring(race) and has_eyes_shut(race) == not (185 <= ms < 780)
    _ = race.tick()
  }
}

test "he shuts his eyes on the sand, even if he landed with a turn to make" {
  var race = ready_with_two(River {})
  _ = tick_until_ox_at(edit race, shore_y - 140.0)
  _ = press(edit race, :peach)
  _ = press(edit race, :left_ear)
  while not race.ox.is_ashore() { _ = race.tick() }
  expect race.ox.mind.gaze.side == :left and race.ox.mind.heading == 0 and has_eyes_shut(race)
}

test "in whole races he savours just after he's fed, and no turn comes unseen" {
  set_time_limit(120s)
  crossing = each(Crossing.all)
  var turns_in_bliss = 0
  for seed in 0..4 {
    var race = Race(crossing, seed), player = Player(:fidgety, seed: seed)
    var since_fed_ms = 1_000, open_ms = 0
    while not race.is_over() {
      expect is_savouring(race) == (since_fed_ms < 1_000)
      heading = race.ox.mind.heading
      open_ms = if has_eyes_shut(race) { 0 } else { open_ms + 5 }
      since_fed_ms = if player.play_tick(edit race).has(:fed) { 0 } else { since_fed_ms + 5 }
      if race.ox.mind.heading != heading {
        expect open_ms >= 350
        if is_savouring(race) { turns_in_bliss += 1 }
      }
    }
  }

  expect turns_in_bliss > 0
}
