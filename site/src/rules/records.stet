// The player's best result on each crossing.
import json { Json }
import ./calendar { Arrival, Arrivals }
import ./river { Crossing }

// This counts from 0.
type Place = Int where 0 <= it < 12

pub data Finish { place: Place, ms: Int }
pub Finish is Json

// His result is settled as soon as he's ashore, whoever is still swimming.
pub fn rats_finish(arrivals: Arrivals) -> Finish? {
  claim (result is not none) == arrivals.has(:rat)
  claim if result is some(finish) {
    arrivals.list[finish.place] == Arrival { animal: :rat, at_ms: finish.ms }
  }

  place = try arrivals.place_of(:rat)
  Finish { place, ms: arrivals.list[place].at_ms }
}

// The keys are the crossings' names.
pub data Records { bests: Map<Text, Finish> = Map() }
pub Records is Json

pub fn Records.best(self, crossing: Crossing) -> Finish? { @bests.get(crossing.name) }

// A better place always wins, and the time decides between equal places.
pub fn Records.enter(edit self, crossing: Crossing, finish: Finish) {
  spec was = old @best(crossing)
  claim @best(crossing)
    == if was is some(before) and not finish.beats(before) { before } else { finish }
  claim every other: Crossing { other == crossing or @best(other) == (old self).best(other) }

  if @best(crossing) is some(held) and (held.place, held.ms) <= (finish.place, finish.ms) { return }
  @bests[crossing.name] = finish
}

spec fn Finish.beats(self, other: Finish) -> Bool {
  @place < other.place or (@place == other.place and @ms < other.ms)
}
