// Stand-ins for people, which play whole races in the tests.
import random
import ./point { Point }
import ./race { Event, Race, among, tick_until_ox_at }
import ./rider { Perch, Rider }
import ./river { River, shore_y }
import ./tricks { Trick }

// A mashing player tickles the tail at every move, and a tickling one whenever it's fresh. A blind
// one presses about two keys a second at random, and a fidgety one adds those to skilled tricks.
pub type Style = idle | mashing | tickling | skilled | blind | fidgety

pub type Player { style: Style, rng: random.Rng, last_trick: Trick? = none }

// The seed is for the presses that he makes at random.
pub fn Player.new(style: Style, seed: Int = 0) -> Player { Player { style, rng: random.new(seed) } }

// Plays until everyone is ashore.
pub fn play(take race: Race, style: Style) -> Race {
  var player = Player(style)
  while race.arrivals.calendar() is none { _ = player.play_tick(edit race) }
  race
}

// Makes any presses that are due, lets one tick pass, and returns what happened in it. The test
// fails if the race has gone on too long.
pub fn Player.play_tick(edit self, edit race: Race) -> List<Event> {
  is_random = @style is :blind | :fidgety
  expect race.clock_ms < if is_random { 150_000 } else { 120_000 }

  // He makes five moves a second at most.
  if race.clock_ms % 200 == 0 and @style is not :idle | :blind {
    if not is_random and race.possible_leap()?.reaches_shore() == true { _ = race.leap() }
    if @next_move(race) is some(trick) { race.send_rat(trick) }
  }

  if is_random {
    if @rng.chance(0.01) { race.send_rat(Trick.all[@rng.below(Trick.all.size)]) }
    if @rng.chance(0.001) { _ = race.leap() }
  }

  events = race.tick()
  for event in events {
    if event is :heeded(trick) | :ignored(trick) { @last_trick = trick }
  }

  events
}

fn Player.next_move(self, race: Race) -> Trick? {
  :riding(rider) = race.rat else return none
  if @style == :mashing { return :tail }

  // A leap from the tail is too short to beat the ox. After a peach he's on the horns already, and
  // pats them all the same, to keep the ox straight.
  if race.possible_leap() is not none {
    return if rider.path == :horns and @last_trick != :peach { none } else { :horns }
  }

  if @style is :skilled | :fidgety { return skilled_move(race, rider) }
  if race.ox.tricks.power(:tail) == 100 { :tail } else { none }
}

// He dangles each peach as soon as he can, shelters from waves, and tickles between peaches.
fn skilled_move(race: Race, rider: Rider) -> Trick? {
  if rider.errand is not none or race.peaches.is_one_dangling() { return none }
  ox = race.ox
  if race.peaches.carried() > 0 and ox.tricks.power(:peach) >= 60 { return :peach }
  if race.river.waves.any(wave => -240.0 < wave.y - ox.at.y < 330.0) {
    return if rider.is_low() { :horns } else { none }
  }

  ahead = race.peaches.list.filter(it => it.state == :afloat and -40.0 < it.at.y - ox.at.y < 380.0)
  if ahead.min_by(it => it.at.distance_to(ox.at)) is some(peach) {
    offset = peach.at.x - ox.at.x
    ear: Perch = if offset < 0.0 { :left_ear } else { :right_ear }
    is_far = offset.abs() > 170.0
    if is_far and ox.mind.gaze.urge != :veer { return ear.trick }
    if peach.at.y - ox.at.y < 150.0 {
      return if rider.path == ear { none } else { ear.trick }
    }

    if is_far { return none }
  }

  if ox.tricks.power(:tail) >= 95 { :tail } else { none }
}

test "a player whose chase ends as the leap opens pats the horns, once" {
  var race = among(River {}, [Point { x: -92.0 }], standing_on: :left_ear)
  _ = tick_until_ox_at(edit race, shore_y - 1_650.0)
  var player = Player(:skilled), events = List<Event>()
  while race.rat is :riding(_) { events.append(player.play_tick(edit race)) }
  expect events.filter(it => it is not :landed(_)) == [Event.heeded(:peach), :fed, :heeded(:horns)]
}
