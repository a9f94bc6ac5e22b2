import ./calendar { Calendar }
import ./mind { Side }
import ./players { Player, Style, play }
import ./point { Point }
import ./river { Wave }

fn calendar_of(race: Race) -> Calendar { race.arrivals.calendar() else panic("it isn't over") }

test "the calendar agrees with a judge who watches the shoreline, whatever the player does" {
  set_time_limit(120s)
  seed = each(0..4)
  var race = Race(each(Crossing.all), seed), player = Player(:blind, seed: seed)
  var seen = List<(Animal, Int)>()
  while seen.size < 12 {
    expect race.arrivals.calendar() is none
    _ = player.play_tick(edit race)

    var touching = race.rivals.filter(rival => rival.at.y >= 8_200.0).map(rival => rival.animal)
    if race.ox.at.y + 90.0 >= 8_200.0 { touching.insert(0, :ox) }
    if race.rat.position(race.ox).y >= 8_200.0 { touching.insert(0, :rat) }
    for animal in touching {
      if not seen.any(entry => entry.0 == animal) { seen.push((animal, race.clock_ms)) }
    }
  }

  expect calendar_of(race).places.map(place => (place.animal, place.at_ms)) == seen
  expect race.standings() == seen.map(entry => entry.0)
}

test "all twelve get ashore, and each is announced once" (crossing: Crossing, seed: u32) {
  set_time_limit(240s)
  var race = Race(crossing, seed), player = Player(:blind, seed: seed), announced = List<Animal>()
  while race.arrivals.calendar() is none {
    for event in player.play_tick(edit race) {
      if event is :landed(animal) { announced.push(animal) }
    }
  }

  expect announced == calendar_of(race).places.map(place => place.animal)
}

test "the standings have those ashore first, and then the rest from the front" {
  var race = on_open_water()

  // They all swim as steadily as the tiger.
  tiger = copy race.rivals[0]
  for i, animal in Animal.all[2..] {
    race.rivals[i] = Rival { ..tiger, animal, lands_at_ms: 94_000 - 10_000 * i }
  }

  _ = tick_for(edit race, 15_000)

  // The ox would take 61 seconds, and his mouth is ahead of the rat.
  expect race.arrivals.list.size == 2
  expect race.standings().map(animal => animal.name).join(" ")
    == "pig dog rooster monkey goat horse ox rat snake dragon rabbit tiger"
  expect race.leading_rival() == :pig
}

test "the leading rival is never the rat or the ox, even when they're in front" {
  var race = on_open_water()
  for edit rival in race.rivals { rival.lands_at_ms = 200_000 }
  _ = tick_for(edit race, 5_000)
  expect race.standings()[..3] == [Animal.ox, :rat, :dragon] and race.leading_rival() == :dragon
}

fn way_of(step: F64) -> Side {
  if step < 0.0 { :left } else if step > 0.0 { :right } else { :ahead }
}

test "he sets off to a side only after looking there, and never backs up or crosses the ropes" {
  set_time_limit(120s)
  seed = each(0..4)
  var race = Race(:dusk, seed), player = Player(:blind, seed: seed)
  var looked_ms = 0, going = Side.ahead, turns = 0
  while not race.ox.is_ashore() {
    before = copy race.ox
    _ = player.play_tick(edit race)

    (at, looking) = (race.ox.at, race.ox.mind.gaze.side)
    expect at.y >= before.at.y and at.x.abs() <= 660.0
    looked_ms = if looking == before.mind.gaze.side { looked_ms + 5 } else { 0 }
    way = way_of(at.x - before.at.x)
    if way != going and way != :ahead {
      expect way == looking and looked_ms >= 350
      turns += 1
    }

    going = way
  }

  expect turns > 10
}

test "he ignores a trick that's ordered every second, until it has been rested" {
  // The peach has its own test, since pressing it again does nothing while one dangles.
  trick = each(Trick.left_ear, Trick.right_ear, Trick.horns, Trick.tail)
  var race = on_open_water()
  for is_heeded in [true, true, true, false, false] {
    race.send_rat(trick)
    expected: Event = if is_heeded { :heeded(trick) } else { :ignored(trick) }
    expect tick_for(edit race, 1_000) == [expected]
  }

  expect tick_for(edit race, 10_400).is_empty() and race.ox.tricks.power(trick) < 100
  expect tick_for(edit race, 200).is_empty() and race.ox.tricks.power(trick) == 100
  race.send_rat(trick)
  expect tick_for(edit race, 1_000) == [Event.heeded(trick)]
}

test "animals who land in the same tick keep the order of the old tale" {
  var race = on_open_water()
  race.rivals.reverse()
  for edit rival in race.rivals {
    if rival.animal == :dog { rival.lands_at_ms = 695 }
    if rival.animal is :pig | :snake | :tiger { rival.lands_at_ms = 700 }
  }

  race.rat = :leaping(Leap { from: Point {}, to: Point { y: shore_y } })
  while race.clock_ms < 700 { _ = race.tick() }
  expect race.arrivals.list.map(it => (it.animal, it.at_ms))
    == [(:dog, 695), (:rat, 700), (:tiger, 700), (:snake, 700), (:pig, 700)]
}

test "the rat beats the ox only by a leap that's neither early nor late" {
  (distance, beats_ox) = each((600.0, false), (320.0, true), (200.0, true), (150.0, false))
  var race = on_open_water()
  _ = tick_until_ox_at(edit race, shore_y - distance)
  expect race.leap() and not race.leap()
  result = calendar_of(play(race, :idle))
  expect (result.place_of(:rat) < result.place_of(:ox)) == beats_ox
}

test "a rat who's first over the shoreline keeps that place while he comes down" {
  var race = on_open_water()
  _ = tick_until_ox_at(edit race, shore_y - 175.0)
  expect race.leap()
  while race.rat.position(race.ox).y < shore_y { _ = race.tick() }
  expect race.rat is :leaping(_) and not race.ox.is_ashore()
  expect race.standings().find(:rat) == calendar_of(play(race, :idle)).place_of(:rat)
}

test "a rat who has leapt takes no more orders, in the air, in the water or ashore" (trick: Trick) {
  var race = on_open_water(), has_paddled = false
  _ = tick_until_ox_at(edit race, shore_y - 600.0)
  expect race.leap()
  while not race.is_ashore(:rat) {
    if race.tick().has(:splashed) { has_paddled = true }
    before = copy race
    race.send_rat(trick)
    expect not race.leap() and race == before
  }

  expect has_paddled
}

test "a leap goes straight ahead from where he stands, and further from a dashing ox" {
  (trick, length) = each((Trick.left_ear, 334.5), (Trick.tail, 415.0))
  var race = on_open_water()
  _ = tick_until_ox_at(edit race, shore_y - 800.0)
  race.send_rat(trick)
  _ = tick_for(edit race, 2_000)
  from = race.rat.position(race.ox)
  expect race.leap() and race.rat.position(race.ox) == from
  expect tick_for(edit race, 700).has(:splashed)
  expect race.rat.position(race.ox).distance_to(Point { x: from.x, y: from.y + length }) < 1.0
}

test "a rat who's swept off can't leap for two and a half seconds" {
  var race = on_open_water()
  race.send_rat(:tail)
  _ = tick_until_ox_at(edit race, shore_y - 690.0)
  race.river.waves.push(Wave { id: 0, y: race.rat.position(race.ox).y })
  expect race.tick().has(:swept)
  for _ in 0..2_500 / tick_ms {
    expect not race.leap()
    _ = race.tick()
  }

  expect race.leap()
}

test "a rat who never leaps gets ashore after the ox" {
  result = calendar_of(play(on_open_water(), :idle))
  expect result.place_of(:rat) > result.place_of(:ox)
}

test "there's no leaping until the shore is near" {
  var race = on_open_water()
  _ = tick_until_ox_at(edit race, shore_y - 710.0)
  expect not race.leap() and race.has_footing()
}

test "a wave sweeps the rat off every place but the horns" (trick: Trick) {
  var race = Race { ..Race(:dawn, 1), river: River { waves: [Wave { id: 0, y: 700.0 }] } }
  race.send_rat(trick)
  events = tick_until_ox_at(edit race, 900.0)
  expect events.count(event => event == :swept) == if trick is :horns | :peach { 0 } else { 1 }
}

test "no wave strikes without a second's warning" {
  set_time_limit(120s)
  var race = Race(:night, each(0..5)), warned_ms = 0, sweeps = 0
  race.send_rat(:tail)
  while not race.ox.is_ashore() {
    warned_ms = if race.is_wave_near() { warned_ms + tick_ms } else { 0 }
    if race.tick().has(:swept) {
      expect warned_ms >= 1_000
      sweeps += 1
    }
  }

  expect sweeps > 3
}

fn waves_passed(race: Race) -> Int { race.river.waves.count(wave => wave.y < race.ox.at.y) }

test "each crossing has more waves and faster rivals than the last" {
  set_time_limit(120s)
  seed = each(0..3)
  races = [Crossing.dawn, :dusk, :night].map(crossing => play(Race(crossing, seed), :idle))
  expect 0 < waves_passed(races[0]) < waves_passed(races[1]) < waves_passed(races[2])
  for rival in Animal.all[2..] {
    times = races.map(calendar_of).map(it => it.places[it.place_of(rival)].at_ms)
    expect times[0] > times[1] > times[2]
  }
}

test "every crossing can be won" (crossing: Crossing) {
  set_time_limit(120s)
  expect List.filled_by(10, i => i).any(seed => {
    calendar_of(play(Race(crossing, seed), :skilled)).place_of(:rat) == 0
  })
}

test "doing nothing loses, and so does doing one trick over and over" {
  set_time_limit(120s)
  race = play(Race(:dawn, each(0..3)), each(Style.idle, Style.mashing))
  expect calendar_of(race).place_of(:rat) >= 6
}

fn wins_of_40(crossing: Crossing, style: Style) -> Int {
  List.filled_by(40, i => i).count(seed => {
    calendar_of(play(Race(crossing, seed), style)).place_of(:rat) == 0
  })
}

test "Night calls for peaches, and Dawn can still be won by the tail alone" {
  set_time_limit(400s)
  expect wins_of_40(:night, :tickling) <= 8
  expect wins_of_40(:night, :skilled) >= 20
  expect wins_of_40(:dawn, :tickling) >= 30
}

// These were written down before the ox savoured his peaches. A look mustn't move any of them.
test "the same presses on the same river give the same race, to the tick" {
  set_time_limit(120s)
  cases: List<(Crossing, Int, Text)> = [
    (:dawn, 0, "rat 34450, ox 35440, x -408.59, 3 fed"),
    (:dawn, 1, "rat 36665, ox 37685, x -337.25, 3 fed"),
    (:dusk, 0, "rat 31660, ox 32660, x -211.14, 4 fed"),
    (:dusk, 1, "rat 32630, ox 33710, x -97.24, 4 fed"),
    (:night, 0, "rat 29495, ox 30590, x -261.28, 4 fed"),
    (:night, 1, "rat 34685, ox 35750, x -409.94, 3 fed"),
  ]
  (crossing, seed, expected) = each(cases)
  race = play(Race(crossing, seed), :skilled)
  pair = race.arrivals.list.filter(it => it.animal is :rat | :ox)
  times = pair.map(it => "{it.animal.name} {it.at_ms}").join(", ")
  expect "{times}, x {race.ox.at.x.to_fixed(2)}, {race.peaches.tally().fed} fed" == expected
}
