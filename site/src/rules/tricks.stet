// The rat's five tricks, and how each one wears out with use and comes back with rest.
import ./units { Strength, tick_ms }

// What the rat can do. Where he stands to do it is a Perch, in rider.stet. Left and right are as
// the player sees them.
pub type Trick = left_ear | right_ear | horns | tail | peach

const cost_of_use = 25
const rest_begins_ms = 1_500
const ms_per_point = 100
const longest_rest_ms = rest_begins_ms + 100 * ms_per_point

type Idle = Int where 0 <= it <= longest_rest_ms

// What a trick had left after its last use, and how long ago that was.
type Wear { remaining: Strength = 100, idle_ms: Idle = 0 }

pub type Tricks { wear: List<Wear> } where wear.size == 5

pub fn Tricks.new() -> Tricks {
  claim every trick: Trick { result.power(trick) == 100 }

  Tricks { wear: List.filled(5, Wear {}) }
}

// How strong the trick would be if it were done now.
pub fn Tricks.power(self, trick: Trick) -> Strength {
  wear = @wear[Int(trick)]
  min(100, wear.remaining + max(0, wear.idle_ms - rest_begins_ms) / ms_per_point)
}

pub spec fn Tricks.idle_ms(self, trick: Trick) -> Int { @wear[Int(trick)].idle_ms }

// Does the trick, and returns how strong it was.
pub fn Tricks.perform(edit self, trick: Trick) -> Strength {
  claim result == old @power(trick)
  claim @has_worn(trick, old self)

  power = @power(trick)
  @wear[Int(trick)] = Wear { remaining: max(0, power - cost_of_use) }
  power
}

// One use takes 25 points, starts the trick's rest over, and leaves the other tricks alone.
pub spec fn Tricks.has_worn(self, trick: Trick, before: Tricks) -> Bool {
  if @power(trick) != max(0, before.power(trick) - 25) or @idle_ms(trick) != 0 { return false }
  every other: Trick {
    other == trick or @wear[Int(other)] == before.wear[Int(other)]
  }
}

// Lets one tick pass.
pub fn Tricks.rest(edit self) {
  claim every trick: Trick { @has_rested(trick, old self) }

  for edit wear in @wear { wear.idle_ms = min(wear.idle_ms + tick_ms, longest_rest_ms) }
}

// What one tick of rest does. Nothing comes back at first, then a point comes every tenth of a
// second, and no trick is ever spoiled for good.
pub spec fn Tricks.has_rested(self, trick: Trick, before: Tricks) -> Bool {
  @idle_ms(trick) == min(before.idle_ms(trick) + 5, 11_500)
    and @power(trick) == before.next_power(trick)
    and (@idle_ms(trick) < 11_500 or @power(trick) == 100)
}

// How strong the trick will be in the next tick.
pub spec fn Tricks.next_power(self, trick: Trick) -> Int {
  idle_ms = @idle_ms(trick) + 5
  if idle_ms >= 1_600 and idle_ms % 100 < 5 { min(100, @power(trick) + 1) } else { @power(trick) }
}
