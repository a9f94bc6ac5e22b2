// The one line of advice that fits this moment of the race.
import ./rules/race { Event, Race }

pub table Hint | text: Str                                       | is_urgent: Bool {
  tickle       | "Tickle his tail to make him dash."             | false
  steer        | "Tug an ear to steer onto the golden arrows."   | false
  pick         | "Stand on an ear to pick a peach as it passes." | false
  dangle       | "Press Peach to dangle one before his nose."    | false
  wave         | "Wave! Keep to the horns until it has passed."  | true
  swept        | "Swept off! Hang on to his tail…"               | false
  bored        | "He's tired of that trick. Give it a rest."     | false
  eating       | "He has stopped for lunch. A fresh tickle will shift him." | false
  eddy         | "The eddy is dragging him back."                | false
  aim          | "Get to the horns, and wait for the ring to reach the sand…" | false
  leap         | "Leap now!"                                     | true
  short        | "Too soon! You'll have to paddle."              | false
}

pub fn hint_for(race: Race, news: Event?) -> Hint? {
  // A lesson about peaches never takes the place of a wave's warning or the leap's.
  claim if result is some(:pick | :dangle) {
    not race.is_wave_near() and race.possible_leap() is none
  }

  if race.rat is :paddling(_) { return :short }
  if race.rat is not :riding(_) { return none }
  if not race.has_footing() { return :swept }
  leap = race.possible_leap()
  if leap?.reaches_shore() == true { return :leap }

  // A chase can open the leap before the last wave has cleared his tail.
  if race.is_wave_near() { return :wave }
  if leap is not none { return :aim }
  if news is some(:ignored(_)) { return :bored }
  if race.ox.is_eating(race.river) { return :eating }
  if race.river.has(:eddy, race.ox.mouth()) { return :eddy }
  if race.clock_ms < 3_000 { return :tickle }
  if race.clock_ms < 8_000 { :steer } else { peach_lesson(race) }
}

// Each is given until he has done it once in this race.
fn peach_lesson(race: Race) -> Hint? {
  peaches = race.peaches.list
  if peaches.all(peach => peach.state == :afloat) {
    return if peaches.any(peach => 0.0 < peach.at.y - race.ox.at.y < 500.0) { :pick } else { none }
  }

  has_dangled = peaches.any(peach => peach.state is :dangling | :fed(_))
  can_dangle = race.peaches.carried() > 0 and not race.ox.is_tired_of(:peach)
  if can_dangle and not has_dangled { :dangle } else { none }
}
