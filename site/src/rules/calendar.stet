// The Jade Emperor's record of who has reached the shore, and the calendar that it becomes.
import ./zodiac { Animal }

pub data Arrival { key animal: Animal, at_ms: Int }

spec fn times_listed(list: [Arrival], animal: Animal) -> Int {
  list.count(arrival => arrival.animal == animal)
}

spec fn is_earliest_first(list: [Arrival]) -> Bool {
  every later in 0..list.size {
    every earlier in 0..later { list[earlier].at_ms <= list[later].at_ms }
  }
}

pub type Arrivals { pub readonly list: List<Arrival> }
  claim every animal: Animal { times_listed(@list, animal) <= 1 }
  claim @list.size == Animal.all.sum(animal => times_listed(@list, animal))
  claim is_earliest_first(@list)

pub fn Arrivals.new() -> Arrivals { Arrivals { list: [] } }

pub fn Arrivals.has(self, animal: Animal) -> Bool {
  claim result == (times_listed(@list, animal) == 1)

  @list.any(arrival => arrival.animal == animal)
}

// It begins with all of `before`, and anyone after those arrived at `at_ms`.
pub spec fn Arrivals.continues(self, before: Arrivals, at_ms: Int) -> Bool {
  @list.size >= before.list.size and every i, arrival in @list {
    if i < before.list.size { arrival == before.list[i] } else { arrival.at_ms == at_ms }
  }
}

// Animals who arrived together are in the order of the old tale.
pub spec fn Arrivals.keeps_the_tale_in_ties(self) -> Bool {
  every later, second in @list {
    every earlier in 0..later {
      first = @list[earlier]
      if first.at_ms == second.at_ms { Int(first.animal) < Int(second.animal) }
    }
  }
}

// The animal's place, counting from 0, if it's ashore.
pub fn Arrivals.place_of(self, animal: Animal) -> Int? {
  @list.find_where(arrival => arrival.animal == animal)
}

// Adds the animal after all those who came before, unless it's there already.
pub fn Arrivals.record(edit self, animal: Animal, at_ms: Int) {
  proved require every earlier in @list { earlier.at_ms <= at_ms }
  claim @list == if old @has(animal) { old @list } else { old @list + [Arrival { animal, at_ms }] }

  if not @has(animal) { @list.push(Arrival { animal, at_ms }) }
}

// All twelve animals, exactly once each, in the order that they reached the shore.
pub type Calendar { pub readonly places: List<Arrival> }
  claim @places.size == 12
  claim every animal: Animal { times_listed(@places, animal) == 1 }
  claim is_earliest_first(@places)

// There's a calendar as soon as everyone is ashore, and none before.
pub fn Arrivals.calendar(self) -> Calendar? {
  claim (result is not none) == (Animal.all.count(animal => @has(animal)) == 12)
  claim if result is some(calendar) { calendar.places == @list }

  if @list.size == 12 { Calendar { places: @list } } else { none }
}

// The animal's place, counting from 0.
pub fn Calendar.place_of(self, animal: Animal) -> Int {
  claim 0 <= result < 12 and @places[result].animal == animal

  @places.find_where(arrival => arrival.animal == animal) else panic("every animal has a place")
}
