// Stand-ins for people, which play whole races in the tests.
import random
import ./race { Race }
import ./rider { Rider }
import ./tricks { Trick }

pub type Player = idle | mashing | tickling | skilled

// Plays until everyone is ashore.
pub fn play(take race: Race, player: Player) -> Race {
  while race.arrivals.calendar() is none {
    expect race.clock_ms < 120_000
    press_as(edit race, player)
    _ = race.tick()
  }

  race
}

// Call this before each tick. A player makes five moves a second at most.
pub fn press_as(edit race: Race, player: Player) {
  if race.clock_ms % 200 != 0 or player == :idle { return }
  if race.possible_leap() is some(leap) and leap.reaches_shore() { _ = race.leap() }
  if next_move(race, player) is some(trick) { race.send_rat(trick) }
}

// Call this before each tick, for a player who presses about two keys a second without looking.
pub fn press_at_random(edit race: Race, edit rng: random.Rng) {
  if rng.chance(0.01) { race.send_rat(Trick.all[rng.below(Trick.all.size)]) }
  if rng.chance(0.001) { _ = race.leap() }
}

pub fn next_move(race: Race, player: Player) -> Trick? {
  :riding(rider) = race.rat else return none
  if player == :mashing { return :tail }

  // A leap from the tail is too short to beat the ox.
  if race.possible_leap() is not none {
    return if rider.path == :horns { none } else { :horns }
  }

  if player == :skilled { return skilled_move(race, rider) }
  if race.ox.tricks.power(:tail) == 100 { :tail } else { none }
}

// He dangles each peach as soon as he can, shelters from waves, and tickles between peaches.
fn skilled_move(race: Race, rider: Rider) -> Trick? {
  if rider.errand is not none or race.peaches.is_one_dangling() { return none }
  ox = race.ox
  if race.peaches.carried() > 0 and ox.tricks.power(:peach) >= 60 { return :peach }
  if race.river.waves.any(wave => -240.0 < wave.y - ox.at.y < 330.0) {
    return if rider.is_low() { :horns } else { none }
  }

  ahead = race.peaches.list.filter(it => it.place == :afloat and -40.0 < it.at.y - ox.at.y < 380.0)
  if ahead.min_by(it => it.at.distance_to(ox.at)) is some(peach) {
    offset = peach.at.x - ox.at.x
    ear: Trick = if offset < 0.0 { :left_ear } else { :right_ear }
    is_far = offset.abs() > 170.0
    if is_far and ox.mind.gaze.urge != :veer { return ear }
    if peach.at.y - ox.at.y < 150.0 {
      return if rider.path == ear { none } else { ear }
    }

    if is_far { return none }
  }

  if ox.tricks.power(:tail) >= 95 { :tail } else { none }
}
