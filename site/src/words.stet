// How places and times are written.

// `place` counts from 0, and is less than 12.
pub fn ordinal(place: Int) -> Text {
  match place {
    0 => "1st"
    1 => "2nd"
    2 => "3rd"
    else => "{place + 1}th"
  }
}

// A leap often wins by less than a tenth of a second, so this gives hundredths.
pub fn seconds(ms: Int) -> Text { "{ms / 1000}.{(ms % 1000 / 10).zero_pad(2)} s" }

expect [0, 1, 2, 3, 10, 11].map(ordinal) == ["1st", "2nd", "3rd", "4th", "11th", "12th"]
expect seconds(41_055) == "41.05 s"
