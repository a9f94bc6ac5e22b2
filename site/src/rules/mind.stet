// How the ox makes up his mind. His eyes go at once to the strongest urge, and his body follows
// only when they've rested on it for a whole glance.
import ./units { Strength, tick_ms }

pub const glance_ms = 350

pub type Urge = shore | reeds | eddy | veer | steady | dash | chase

// The others come from the rat.
pub spec fn Urge.is_his_own(self) -> Bool { self is :shore | :reeds | :eddy }

pub table Side | sign: Int {
  left         | -1
  ahead        | 0
  right        | 1
}

// An urge, and the way that it would take him. Reeds on his other side are a different wish, so
// they need a glance of their own.
pub data Wish { urge: Urge, side: Side = :ahead }

pub data Pull { wish: Wish, strength: Strength }

// How far he has turned from straight ahead, with the right as positive.
pub const full_turn = 50
pub type Heading = Int where -full_turn <= it <= full_turn

type Glance = Int where 0 <= it <= glance_ms

pub type Mind {
  pub readonly gaze: Wish,
  pub readonly gazed_ms: Glance,
  pub readonly following: Wish,
  pub readonly heading: Heading,
}
  claim if @gazed_ms == glance_ms { @following == @gaze }

pub fn Mind.new() -> Mind {
  onward = Wish { urge: :shore }
  Mind { gaze: onward, gazed_ms: glance_ms, following: onward, heading: 0 }
}

// Lets one tick pass. Nothing else can change a Mind.
pub fn Mind.weigh(edit self, pulls: [Pull]) {
  require pulls.size > 0

  // His eyes are on the first urge that no other beats.
  claim any chosen, pull in pulls {
    pull.wish == @gaze and every i, other in pulls {
      if i < chosen { other.strength < pull.strength } else { other.strength <= pull.strength }
    }
  }

  claim @follows_his_eyes(old self)

  wish = strongest(pulls).wish
  @gazed_ms = if wish == @gaze { min(@gazed_ms + tick_ms, glance_ms) } else { 0 }
  @gaze = wish
  if @gazed_ms == glance_ms {
    @following = wish
    @heading += (wish.side.sign * full_turn - @heading).clamp(-1, 1)
  }
}

// This lasts from his first glance toward a turn until he has made it.
pub fn Mind.means_to_turn(self) -> Bool { @heading != @gaze.side.sign * full_turn }

// No urge beats the one that he's looking at, and his own opinions win a tie with the rat's.
pub spec fn Mind.eyes_the_strongest(self, pulls: [Pull]) -> Bool {
  any pull in pulls {
    pull.wish == @gaze and every other in pulls {
      loses_a_tie = other.wish.urge.is_his_own() and not @gaze.urge.is_his_own()
      if loses_a_tie { pull.strength > other.strength } else { pull.strength >= other.strength }
    }
  }
}

// How a Mind differs from the one of a tick before. A glance starts over whenever his eyes move.
// Until it's complete he holds his course, and then he does turn the way that he's looking.
pub spec fn Mind.follows_his_eyes(self, before: Mind) -> Bool {
  warned_ms = if @gaze == before.gaze { min(before.gazed_ms + 5, 350) } else { 0 }
  if @gazed_ms != warned_ms { return false }
  if warned_ms < 350 {
    return @following == before.following and @heading == before.heading
  }

  @following == @gaze
    and (@heading - before.heading).abs() <= 1
    and left_to_turn(@heading, @gaze.side) == max(0, left_to_turn(before.heading, @gaze.side) - 1)
}

spec fn left_to_turn(heading: Int, side: Side) -> Int { (side.sign * full_turn - heading).abs() }

// A tie goes to the one that's listed first.
fn strongest(pulls: [Pull]) -> Pull {
  require pulls.size > 0

  pulls.max_by(pull => pull.strength) else panic("there's at least one pull")
}
