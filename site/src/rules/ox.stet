// The swimming ox.
import ./mind { Mind, Pull, full_turn }
import ./point { Point }
import ./river { River, half_width, shore_y }
import ./tricks { Trick, Tricks }
import ./units { per_tick, tick_ms }
import ./urges { Nudge }

// His position is that of the crown of his head, and his mouth is this far ahead of it.
pub const muzzle_length = 90.0

const cruising_speed = 135.0
const dashing_speed = 250.0
const sideways_speed = 195.0
const swift_boost = 110.0
const chasing_speed = dashing_speed + swift_boost

const longest_dangle_ms = 3_000

// The last thousandth is room for rounding.
pub const top_speed = dashing_speed + swift_boost + 0.001

pub type Ox {
  pub readonly at: Point = Point {},
  pub readonly speed: F64 = 0.0,
  pub readonly mind: Mind = Mind(),
  pub readonly tricks: Tricks = Tricks(),
  nudge: Nudge = Nudge {},
  hungry_ms: Int = 0,
}
  // A leap's length goes by his speed, and the page leaves room for the longest.
  claim -0.001 <= @speed <= top_speed

pub fn Ox.new() -> Ox { Ox {} }

pub fn Ox.mouth(self) -> Point { Point { x: @at.x, y: @at.y + muzzle_length } }

// How far his body has swung round, in degrees. A turn to the right is positive.
pub fn Ox.angle(self) -> F64 { 28.0 * F64(@mind.heading) / F64(full_turn) }

// Where a part of his body is on the river, given how far it is from his crown.
pub fn Ox.point_on_body(self, offset: Point) -> Point {
  (sine, cosine) = (@angle().to_radians().sin(), @angle().to_radians().cos())
  Point {
    x: @at.x + offset.x * cosine + offset.y * sine,
    y: @at.y - offset.x * sine + offset.y * cosine,
  }
}

pub fn Ox.is_ashore(self) -> Bool { @mouth().y >= shore_y }

// Everything that he wants just now. His own opinions come first, so they win a tie.
pub fn Ox.pulls(self, river: River) -> List<Pull> {
  claim result.size == 4 and result[0] == urges.shore and result[3] == @nudge.pull()
  claim result[1].wish.urge == :reeds and result[2].wish.urge == :eddy

  [
    urges.shore,
    urges.toward_reeds(river, @mouth(), @hungry_ms),
    urges.from_eddy(river, @mouth()),
    @nudge.pull(),
  ]
}

pub fn Ox.is_tired_of(self, trick: Trick) -> Bool { @tricks.power(trick) <= urges.shore.strength }

// Returns false if he ignores the trick, which still wears it down.
pub fn Ox.feel(edit self, trick: Trick) -> Bool {
  spec power = old @tricks.power(trick)
  claim result == (power > 30)
  claim @nudge == if result { Nudge { trick, power } } else { old @nudge }
  claim @tricks.has_worn(trick, old @tricks)

  // A trick can only add to his urges. It never steers him directly.
  claim @mind == old @mind and identical(@at, old @at)

  is_heeded = not @is_tired_of(trick)
  nudge = Nudge { trick, power: @tricks.perform(trick) }
  if is_heeded { @nudge = nudge }
  is_heeded
}

pub fn Ox.is_offered_peach(self) -> Bool { @nudge.trick == :peach and @nudge.power > 0 }

pub fn Ox.is_owed_peach(self) -> Bool { @nudge.age_ms >= longest_dangle_ms or @is_ashore() }

// He swallows it as he swims.
pub fn Ox.eat_peach(edit self) {
  @nudge = Nudge {}
  @hungry_ms = 0
}

pub fn Ox.is_eating(self, river: River) -> Bool {
  @mind.following.urge == :reeds and river.has(:reeds, @mouth())
}

// Lets one tick pass.
pub fn Ox.swim(edit self, edit river: River) {
  claim @mind.eyes_the_strongest(old @pulls(river))
  claim @mind.follows_his_eyes(old @mind)
  claim @has_rested(old self)

  @mind.weigh(@pulls(river))
  @tricks.rest()
  @nudge.age_ms += tick_ms
  @hungry_ms += tick_ms
  if @is_eating(river) {
    river.graze(@mouth())
    if not river.has(:reeds, @mouth()) { @hungry_ms = 0 }
  }

  @speed += per_tick(5.0 * (@wanted_speed(river) - @speed))
  @at = @next_position()
}

// A tick has passed with no trick.
pub spec fn Ox.has_rested(self, before: Ox) -> Bool {
  @nudge.has_aged(before.nudge) and every trick: Trick { @tricks.has_rested(trick, before.tricks) }
}

// A tick has passed with no trick, and he has been fed in it.
pub spec fn Ox.has_been_fed(self, before: Ox) -> Bool {
  @nudge.power == 0
    and @hungry_ms == 0
    and every trick: Trick { @tricks.has_rested(trick, before.tricks) }
}

// How long ago he heeded the last trick.
pub spec fn Ox.nudged_ms(self) -> Int { @nudge.age_ms }

// A tick has passed, and ended with this trick. Unless he's tired of it, it's now the rat's pull on
// him, and is only as strong as the trick was.
pub spec fn Ox.has_felt(self, trick: Trick, before: Ox) -> Bool {
  power = before.tricks.next_power(trick)
  is_fresh = @nudge.trick == trick and @nudge.power == power and @nudge.age_ms == 0
  has_right_nudge = if power > 30 { is_fresh } else { @nudge.has_aged(before.nudge) }
  is_worn = @tricks.power(trick) == max(0, power - 25) and @tricks.idle_ms(trick) == 0
  has_right_nudge
    and is_worn
    and every other: Trick { other == trick or @tricks.has_rested(other, before.tricks) }
}

fn Ox.wanted_speed(self, river: River) -> F64 {
  claim 0.0 <= result <= dashing_speed + swift_boost

  if @is_eating(river) { return 0.0 }
  urge = @mind.following.urge
  own = match urge {
    :chase => chasing_speed
    :dash => dashing_speed
    else => cruising_speed
  }

  if river.has(:eddy, @mouth()) { return own * 0.35 }
  if river.has(:swift, @at) and urge != :chase { own + swift_boost } else { own }
}

// He can only move sideways while he's under way.
fn Ox.next_position(self) -> Point {
  sideways =
    sideways_speed * F64(@mind.heading) / F64(full_turn) * min(@speed / cruising_speed, 1.0)
  Point {
    x: (@at.x + per_tick(sideways)).clamp(-half_width, half_width),
    y: @at.y + per_tick(@speed),
  }
}
