import ./rules/calendar { Arrivals }

expect [0, 1, 2, 3, 10, 11].map(ordinal) == ["1st", "2nd", "3rd", "4th", "11th", "12th"]
expect seconds(41_055) == "41.05 s"
expect sign_change(:dog, :ox) == "You were a Dog. Now you're an Ox!"
expect sign_change(:pig, :pig) == "You're still a Pig."

expect peach_tally(Tally { fed: 4, washed_away: 2, kept: 1, missed: 9 })
  == "Peaches: 4 fed, 2 washed away, 1 kept, 9 missed"

fn verdict_when_led_by(leaders: [Animal]) -> Text {
  var arrivals = Arrivals()
  for animal in leaders + Animal.all { arrivals.record(animal, 0) }
  verdict(arrivals.calendar() else panic("everyone is ashore"))
}

expect verdict_when_led_by([:rat, :ox]).starts_with("Just as the tale tells it.")
expect verdict_when_led_by([:rat, :dog]).ends_with("the Ox isn't even second.")
expect verdict_when_led_by([:ox, :rat]).starts_with("The Ox did the swimming")
expect verdict_when_led_by([:pig, :rat]) == "From now on, the years begin with the Pig."
