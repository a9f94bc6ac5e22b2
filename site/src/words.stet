// How places, times and results are written.
import ./rules/calendar { Calendar }
import ./rules/peaches { Tally }
import ./rules/zodiac { Animal }

// `place` counts from 0, and is less than 12.
pub fn ordinal(place: Int) -> Text {
  match place {
    0 => "1st"
    1 => "2nd"
    2 => "3rd"
    else => "{place + 1}th"
  }
}

// A leap often wins by less than a tenth of a second, so this gives hundredths.
pub fn seconds(ms: Int) -> Text { "{ms / 1000}.{(ms % 1000 / 10).zero_pad(2)} s" }

pub fn verdict(calendar: Calendar) -> Text {
  match (calendar.place_of(:rat), calendar.place_of(:ox)) {
    (0, 1) => "Just as the tale tells it. The Ox is still wondering what happened."
    (0, _) => "The years begin with you, and the Ox isn't even second."
    (_, 0) => "The Ox did the swimming, and this time he gets the credit."
    else => "From now on, the years begin with the {calendar.places[0].animal.title}."
  }
}

pub fn peach_tally(tally: Tally) -> Text {
  Tally { fed, washed_away, kept, missed } = tally
  "Peaches: {fed} fed, {washed_away} washed away, {kept} kept, {missed} missed"
}

pub fn sign_change(before: Animal, after: Animal) -> Text {
  if before == after { return "You're still {with_article(after)}." }
  "You were {with_article(before)}. Now you're {with_article(after)}!"
}

fn with_article(animal: Animal) -> Text {
  if animal == :ox { "an Ox" } else { "a {animal.title}" }
}
