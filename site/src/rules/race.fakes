// Helpers that set up a race for a test, and run it. Tests import them from ./race. They're in this
// file because it may set a race's private fields. For whole races, see players.tests.
import ./ox { hungry_for, river_with, with_power }
import ./peaches { peach_count }
import ./point { Point }

pub fn tick_for(edit race: Race, ms: Int) -> List<Event> {
  var events = List<Event>()
  for _ in 0..ms / tick_ms { events.append(race.tick()) }
  events
}

pub fn tick_until_ox_at(edit race: Race, y: F64) -> List<Event> {
  var events = List<Event>()
  while race.ox.at.y < y { events.append(race.tick()) }
  events
}

// Returns what happens in the next tick.
pub fn press(edit race: Race, trick: Trick) -> List<Event> {
  race.send_rat(trick)
  race.tick()
}

// A race whose first peaches are at these spots, and whose others are out of all reach. The rat has
// taken his place without the ox feeling it.
pub fn among(river: River, spots: [Point], standing_on: Perch = :horns) -> Race {
  var rider = Rider()
  rider.send(standing_on.trick)
  while rider.scamper() is none {}
  peaches = Peaches(List.filled_by(peach_count, i => spots.get(i) else Point { x: 5_000.0 }))
  Race { ..Race(:dawn, 1), river, peaches, rat: :riding(rider) }
}

pub fn on_open_water() -> Race { among(River {}, []) }

// He has just picked two from the left ear, in the first tick of the race.
pub fn with_two(river: River) -> Race {
  var race = among(river, List.filled(2, Point { x: -92.0 }), standing_on: :left_ear)
  expect race.tick() == [Event.picked] and race.peaches.carried() == 2
  race
}

// He has two peaches, and has been on the horns until the ox has forgotten that.
pub fn ready_with_two(river: River) -> Race {
  var race = with_two(river)
  race.send_rat(:horns)
  _ = tick_for(edit race, 6_000)
  race
}

// He has two peaches, whose gauge is at `power`, and the ox has just begun on reeds that pull
// at 80.
pub fn at_lunch(power: Int) -> Race {
  var race = with_two(River {})
  race.send_rat(:horns)
  _ = tick_for(edit race, 200)
  race = Race { ..race, ox: hungry_for(9_700), river: river_with(:reeds, 0.0, 100.0) }
  while not race.ox.is_eating(race.river) { _ = race.tick() }
  wear_down(edit race, :peach, power)
  expect race.ox.pulls(race.river)[1].strength == 80
  race
}

// Leaves a fresh trick with this much power, and the race otherwise as it was.
pub fn wear_down(edit race: Race, trick: Trick, power: Int) {
  race.ox = with_power(race.ox, trick, power)
}

pub fn swap_river(edit race: Race, take river: River) { race.river = river }

// The rivals get this much of a start.
pub fn dawdle(edit race: Race, ms: Int) { race.clock_ms += ms }

// He leaps, however far off the shore is.
pub fn leap_early(edit race: Race) {
  race.rat = :leaping(Leap(race.rat.position(race.ox), race.ox.speed))
}
