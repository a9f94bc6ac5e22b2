// Stand-ins for people, which play whole races in the tests.
import random
import ./race { Race }
import ./tricks { Trick }

pub type Player = idle | mashing | skilled

// Plays until everyone is ashore, with five moves a second at most.
pub fn play(take race: Race, player: Player) -> Race {
  while race.arrivals.calendar() is none {
    expect race.clock_ms < 120_000
    if race.clock_ms % 200 == 0 and player != :idle {
      if race.possible_leap() is some(leap) and leap.reaches_shore() { _ = race.leap() }
      if next_move(race, player) is some(trick) { race.send_rat(trick) }
    }

    _ = race.tick()
  }

  race
}

// Call this before each tick, for a player who presses about two keys a second without looking.
pub fn press_at_random(edit race: Race, edit rng: random.Rng) {
  if rng.chance(0.01) { race.send_rat(Trick.all[rng.below(Trick.all.size)]) }
  if rng.chance(0.001) { _ = race.leap() }
}

fn next_move(race: Race, player: Player) -> Trick? {
  :riding(rider) = race.rat else return none
  if player == :mashing { return :tail }
  if race.is_wave_near() or race.possible_leap() is not none {
    return if rider.path == :horns { none } else { :horns }
  }

  if rider.errand is not none { return none }
  if way_to_swift_water(race) is some(ear) {
    return if race.ox.mind.gaze.urge == :veer or race.ox.is_tired_of(ear) { none } else { ear }
  }

  if race.ox.tricks.power(:tail) >= 95 { return :tail }
  is_straying = race.ox.mind.gaze.urge is :reeds | :veer
  if is_straying and race.ox.tricks.power(:horns) >= 75 { :horns } else { none }
}

fn way_to_swift_water(race: Race) -> Trick? {
  ox = race.ox.at
  ahead = race.river.features.filter(it => it.kind == :swift and 100.0 < it.at.y - ox.y < 600.0)
  offset = (try ahead.min_by(it => (it.at.x - ox.x).abs())).at.x - ox.x
  if offset < -170.0 { :left_ear } else if offset > 170.0 { :right_ear } else { none }
}
