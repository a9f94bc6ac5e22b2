// The rat's four tricks, and how each one wears out with use and comes back with rest.
import ./units { Strength, tick_ms }

// A trick is named for the place where it's done. Left and right are as the player sees them.
pub type Trick = left_ear | right_ear | horns | tail

const cost_of_use = 25
const rest_begins_ms = 1_500
const ms_per_point = 100
const longest_rest_ms = rest_begins_ms + 100 * ms_per_point

type Idle = Int where 0 <= it <= longest_rest_ms

// What a trick had left after its last use, and how long ago that was.
type Wear { remaining: Strength = 100, idle_ms: Idle = 0 }

pub type Tricks { wear: List<Wear> } where wear.size == 4

pub fn Tricks.new() -> Tricks {
  claim every trick: Trick { result.power(trick) == 100 }

  Tricks { wear: List.filled(4, Wear {}) }
}

// How strong the trick would be if it were done now.
pub fn Tricks.power(self, trick: Trick) -> Strength {
  wear = @wear[Int(trick)]
  min(100, wear.remaining + max(0, wear.idle_ms - rest_begins_ms) / ms_per_point)
}

spec fn Tricks.idle_ms(self, trick: Trick) -> Int { @wear[Int(trick)].idle_ms }

// Does the trick, and returns how strong it was.
pub fn Tricks.perform(edit self, trick: Trick) -> Strength {
  claim result == old @power(trick)
  claim @power(trick) == max(0, result - 25) and @idle_ms(trick) == 0
  claim every other: Trick { other == trick or @power(other) == (old self).power(other) }

  power = @power(trick)
  @wear[Int(trick)] = Wear { remaining: max(0, power - cost_of_use) }
  power
}

// Lets one tick pass.
pub fn Tricks.rest(edit self) {
  claim every trick: Trick {
    @idle_ms(trick) == min((old self).idle_ms(trick) + tick_ms, 11_500)
  }

  // Nothing comes back without a rest.
  claim every trick: Trick {
    if @idle_ms(trick) <= 1_500 { @power(trick) == (old self).power(trick) }
  }

  // Waiting never harms a trick, and no trick is ever spoiled for good.
  claim every trick: Trick { @power(trick) >= (old self).power(trick) }
  claim every trick: Trick {
    if @idle_ms(trick) >= 11_500 { @power(trick) == 100 }
  }

  for edit wear in @wear { wear.idle_ms = min(wear.idle_ms + tick_ms, longest_rest_ms) }
}
