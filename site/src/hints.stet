// The one line of advice that fits this moment of the race.
import ./rules/race { Event, Race }

pub table Hint | text: Str                                      | is_urgent: Bool {
  tickle       | "Tickle his tail to make him dash."            | false
  steer        | "Tug an ear to steer onto the golden arrows."  | false
  wave         | "Wave! Keep to the horns until it has passed." | true
  swept        | "Swept off! Hang on to his tail…"              | false
  bored        | "He's tired of that trick. Give it a rest."    | false
  eating       | "He has stopped for lunch. A fresh tickle will shift him." | false
  eddy         | "The eddy is dragging him back."               | false
  aim          | "Get to the horns, and wait for the ring to reach the sand…" | false
  leap         | "Leap now!"                                    | true
  short        | "Too soon! You'll have to paddle."             | false
}

pub fn hint_for(race: Race, news: Event?) -> Hint? {
  if race.rat is :paddling(_) { return :short }
  if race.rat is not :riding(_) { return none }
  if not race.has_footing() { return :swept }
  if race.possible_leap() is some(leap) {
    return if leap.reaches_shore() { :leap } else { :aim }
  }

  if race.is_wave_near() { return :wave }
  if news is some(:ignored(_)) { return :bored }
  if race.ox.is_eating(race.river) { return :eating }
  if race.river.has(:eddy, race.ox.mouth()) { return :eddy }
  if race.clock_ms < 3_000 { :tickle } else if race.clock_ms < 8_000 { :steer } else { none }
}
