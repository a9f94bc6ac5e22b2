// The twelve animals, and the years that their places in the calendar stand for.

// These are in the order of the old tale.
pub table Animal | title: Str {
  rat            | "Rat"
  ox             | "Ox"
  tiger          | "Tiger"
  rabbit         | "Rabbit"
  dragon         | "Dragon"
  snake          | "Snake"
  horse          | "Horse"
  goat           | "Goat"
  monkey         | "Monkey"
  rooster        | "Rooster"
  dog            | "Dog"
  pig            | "Pig"
}

// This was a Year of the Rat, so it goes to whoever comes first.
pub const first_year = 2020

// The place in the calendar that a year belongs to, counting from 0.
pub fn place_of_year(year: u16) -> Int {
  claim 0 <= result < 12 and (first_year + result - year) % 12 == 0

  (Int(year) - first_year).floor_mod(12)
}

expect Animal.all.map(animal => animal.title).join(" ")
  == "Rat Ox Tiger Rabbit Dragon Snake Horse Goat Monkey Rooster Dog Pig"

expect Animal.all[place_of_year(2027)] == :goat
expect Animal.all[place_of_year(1988)] == :dragon
