import ./mind { Pull, Wish }
import ./ox { appetite }
import ./peaches { State, Tally }
import ./race {
  Event, Race, at_lunch, on_open_water, press, ready_with_two, tick_for, tick_until_ox_at, with_two,
}
import ./river { River, Wave, shore_y }
import ./tricks { Trick }

const chase = Wish { urge: :chase }

fn states(race: Race) -> List<State> { race.peaches.list[..2].map(peach => peach.state) }

fn rats_pull(race: Race) -> Pull { race.ox.pulls(race.river)[3] }

test "with empty paws, ordering a peach does nothing, and doesn't interrupt a run" {
  var race = on_open_water()
  race.send_rat(:tail)
  _ = tick_for(edit race, 200)
  race.send_rat(:peach)
  expect tick_for(edit race, 1_000) == [Event.heeded(:tail)] and race.ox.tricks.power(:peach) == 100
}

test "the ox looks at a peach, chases it, and is fed it after three seconds" {
  var race = ready_with_two(River {})
  expect press(edit race, :peach) == [Event.heeded(:peach)]
  expect states(race) == [State.dangling, :carried] and race.ox.tricks.power(:peach) == 75

  _ = tick_for(edit race, 350)
  expect race.ox.mind.gaze == chase and race.ox.mind.following.urge == :shore
  _ = race.tick()
  expect race.ox.mind.following == chase

  _ = tick_for(edit race, 645)
  before = copy race
  race.send_rat(each(Trick.peach, Trick.horns))
  expect race == before

  expect tick_for(edit race, 1_995).is_empty() and appetite(race.ox) > 75
  expect rats_pull(race) == Pull { wish: chase, strength: 100 }
  expect race.tick() == [Event.fed] and states(race) == [State.fed(9_010), :carried]
  expect rats_pull(race).strength == 0 and appetite(race.ox) == 55 and race.ox.speed > 359.0
  expect race.ox.tricks.power(:peach) == 90 and race.ox.tricks.power(:horns) == 100

  expect press(edit race, :peach) == [Event.heeded(:peach)]
  expect rats_pull(race) == Pull { wish: chase, strength: 90 }
  expect race.ox.tricks.power(:peach) == 65 and states(race) == [State.fed(9_010), :dangling]
}

test "he runs to the horns to dangle a peach, which replaces the last trick" {
  var race = with_two(River {})
  race.send_rat(:tail)
  expect tick_for(edit race, 800) == [Event.heeded(:tail)]
  race.send_rat(:peach)
  expect tick_for(edit race, 520).is_empty() and rats_pull(race).wish.urge == :dash
  expect race.tick() == [Event.heeded(:peach)] and rats_pull(race).wish == chase
  expect race.rat.position(race.ox) == race.ox.at
}

test "a peach at 100 draws him off reeds that pull at 80" {
  var race = at_lunch(100)
  expect press(edit race, :peach) == [Event.heeded(:peach)]
  _ = tick_for(edit race, 355)
  expect race.ox.mind.following == chase
  expect tick_for(edit race, 2_645) == [Event.fed] and race.river.features.size == 1
}

test "a peach at 65 doesn't while they last, and he's fed it all the same" {
  var race = at_lunch(65)
  expect press(edit race, :peach) == [Event.heeded(:peach)]
  due_ms = race.clock_ms + 3_000
  while not race.river.features.is_empty() {
    expect race.ox.is_eating(race.river) and rats_pull(race).strength == 65
    expect race.tick().is_empty()
  }

  expect tick_for(edit race, due_ms - 5 - race.clock_ms).is_empty()
  expect race.ox.mind.following == chase and race.tick() == [Event.fed]
}

test "he ignores a peach at 30, which stays in the rat's paws, until the trick has been rested" {
  var race = at_lunch(30)
  expect press(edit race, :peach) == [Event.ignored(:peach)] and race.ox.tricks.power(:peach) == 5
  expect tick_for(edit race, 11_000).is_empty() and states(race) == [State.carried, :carried]
  expect race.ox.tricks.power(:peach) == 100 and press(edit race, :peach) == [Event.heeded(:peach)]
}

test "he's fed as the rat leaves the horns, and the next trick works as usual" {
  (trick, run_ms) = each((Trick.tail, 520), (Trick.left_ear, 180), (Trick.right_ear, 180))
  var race = ready_with_two(River {})
  _ = press(edit race, :peach)
  _ = tick_for(edit race, 1_000)
  expect press(edit race, trick) == [Event.fed] and race.rat.position(race.ox) != race.ox.at
  expect states(race) == [State.fed(7_015), :carried] and rats_pull(race).strength == 0
  expect tick_for(edit race, run_ms) == [Event.heeded(trick)] and rats_pull(race).strength == 100
}

test "a leap during a dangle feeds him, and lands where the ring showed" {
  var race = ready_with_two(River {})
  _ = tick_until_ox_at(edit race, shore_y - 1_000.0)
  _ = press(edit race, :peach)
  _ = tick_until_ox_at(edit race, shore_y - 480.0)
  ring = race.possible_leap()?.to else panic("the shore is near")
  expect race.leap() and race.tick() == [Event.fed]
  _ = tick_for(edit race, 695)
  expect race.rat == :ashore(ring) and states(race) == [State.fed(race.clock_ms - 695), :carried]
}

test "he's fed as he lands, and the rat keeps his other peach" {
  var race = ready_with_two(River {})
  _ = tick_until_ox_at(edit race, shore_y - 400.0)
  _ = press(edit race, :peach)
  while not race.tick().has(:fed) { expect not race.ox.is_ashore() }
  expect race.ox.is_ashore()
  landed_ms = race.clock_ms
  _ = press(edit race, :peach)
  _ = tick_for(edit race, 1_000)
  expect race.is_ashore(:rat) and states(race) == [State.fed(landed_ms), :carried]
  expect race.peaches.tally() == Tally { fed: 1, washed_away: 0, kept: 1, missed: 14 }
}

test "a wave takes neither peach from a rat who's dangling one, and the dangle goes on" {
  var race = ready_with_two(River { waves: [Wave { id: 0, y: 2_200.0 }] })
  expect race.river.waves[0].y > race.ox.at.y + 100.0
  _ = press(edit race, :peach)
  expect tick_for(edit race, 2_995).is_empty() and not race.is_wave_near()
  expect states(race) == [State.dangling, :carried] and race.ox.mind.following == chase
}
