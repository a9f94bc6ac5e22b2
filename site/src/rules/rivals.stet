// The ten other animals. Each crosses as it does in the tale, a little faster or slower each time.
import random
import ./point { Point }
import ./river { Crossing, shore_y }
import ./units { per_tick }
import ./zodiac { Animal }

// How much of the river an animal has crossed, in percent, after each tenth of its time.
table Pace   | percents: [Int; 11] {
  steady     | [0, 10, 20, 30, 40, 50, 60, 70, 80, 90, 100]
  tiring     | [0, 13, 26, 38, 49, 59, 68, 77, 85, 93, 100]
  hopping    | [0, 13, 19, 33, 39, 53, 59, 73, 79, 92, 100]
  distracted | [0, 14, 29, 44, 58, 70, 72, 74, 77, 88, 100]
  late       | [0, 8, 17, 26, 35, 44, 54, 64, 75, 87, 100]
}

data Entrant { animal: Animal, lane: F64, usual_ms: Int, pace: Pace }

const entrants = [
  Entrant { animal: :tiger, lane: -230.0, usual_ms: 44_000, pace: :steady },
  Entrant { animal: :rabbit, lane: 230.0, usual_ms: 45_500, pace: :hopping },
  Entrant { animal: :dragon, lane: -430.0, usual_ms: 47_000, pace: :distracted },
  Entrant { animal: :snake, lane: 530.0, usual_ms: 48_500, pace: :late },
  Entrant { animal: :horse, lane: 430.0, usual_ms: 50_000, pace: :steady },
  Entrant { animal: :goat, lane: -630.0, usual_ms: 52_000, pace: :steady },
  Entrant { animal: :monkey, lane: -530.0, usual_ms: 53_500, pace: :hopping },
  Entrant { animal: :rooster, lane: 630.0, usual_ms: 55_000, pace: :tiring },
  Entrant { animal: :dog, lane: -330.0, usual_ms: 58_000, pace: :distracted },
  Entrant { animal: :pig, lane: 330.0, usual_ms: 61_000, pace: :tiring },
]

const luck_ms = 3_000

// A rival gives way while it's less than this far ahead of the ox or behind him, and then keeps
// about this far to his side.
const giving_way_within = 300.0
const berth = 195.0

// The berth is wider by this share of how far out its lane is from the ox, or narrower if the lane
// is beyond him. Only so much of that distance counts.
const stagger_share = 0.4
const most_staggered = 100.0

// It eases sideways, at this many times the distance left in a second. Only so much of that counts.
const easing_rate = 4.0
const most_eased = 90.0

// Two rivals on the beach stand at least this far apart, which is a little more than a face's
// width. They start to make that room in the last stretch, so that nobody has to jump aside.
const elbow_room = 115.0
const last_stretch = 400.0

pub data Rival { key animal: Animal, lane: F64, pace: Pace, lands_at_ms: Int, at: Point }

// A race that left one out could never have a calendar.
pub spec fn has_all_ten(rivals: [Rival]) -> Bool {
  every animal: Animal {
    animal is :rat | :ox or rivals.any(rival => rival.animal == animal)
  }
}

pub fn starting_rivals(crossing: Crossing, edit rng: random.Rng) -> List<Rival> {
  claim has_all_ten(result)

  entrants.map(entrant => Rival {
    animal: entrant.animal,
    lane: entrant.lane,
    pace: entrant.pace,
    lands_at_ms: (entrant.usual_ms + rng.between(-luck_ms, luck_ms)) * crossing.rival_percent / 100,
    at: Point { x: entrant.lane },
  })
}

// Lets one tick pass. A rival moves sideways in two ways, and neither costs it any time.
//
// First it swims toward its lane, or gives way to the ox. That minds only him, so it can leave two
// rivals in one place, which is allowed in open water. Then those near the beach are spread out.
// That minds only the other rivals, and comes last so that the first can't undo it.
pub fn move_rivals(edit rivals: List<Rival>, clock_ms: Int, ox_at: Point) {
  claim if has_all_ten(old rivals) { has_all_ten(rivals) }

  for edit rival in rivals { rival.swim(clock_ms, ox_at) }
  spread_out(edit rivals, ox_at.x)
}

fn Rival.swim(edit self, clock_ms: Int, ox_at: Point) {
  to_go = (@wanted_x(ox_at) - @at.x).clamp(-most_eased, most_eased)
  @at = Point { x: @at.x + per_tick(easing_rate * to_go), y: shore_y * @share_crossed(clock_ms) }
}

fn Rival.share_crossed(self, clock_ms: Int) -> F64 {
  if clock_ms >= @lands_at_ms { return 1.0 }
  tenth = clock_ms * 10 / @lands_at_ms
  within = F64(clock_ms * 10 % @lands_at_ms) / F64(@lands_at_ms)
  (from, to) = (@pace.percents[tenth], @pace.percents[tenth + 1])
  (F64(from) + F64(to - from) * within) / 100.0
}

// That's its lane, unless it has to leave that to give the ox his berth.
fn Rival.wanted_x(self, ox_at: Point) -> F64 {
  if not (-giving_way_within < @at.y - ox_at.y < giving_way_within) { return @lane }

  // This only makes it less likely that two who give way to the same side overlap.
  stagger = (@lane - ox_at.x).clamp(-most_staggered, most_staggered) * stagger_share
  if @at.x < ox_at.x {
    min(@lane, ox_at.x - berth + stagger)
  } else {
    max(@lane, ox_at.x + berth + stagger)
  }
}

// Whoever is nearest to the ox's line stays put, and each of the others moves outward until it's
// clear of those within. So nobody is pushed into his way.
fn spread_out(edit rivals: List<Rival>, ox_x: F64) {
  // This moves them only sideways, so it can't change who lands when.
  claim rivals.size == old rivals.size
  claim every i, was in old rivals {
    identical(rivals[i], Rival { ..was, at: Point { ..was.at, x: rivals[i].at.x } })
  }

  var row = List<Int>()
  for i, rival in rivals {
    if rival.room_needed() > 0.0 { row.push(i) }
  }

  row.sort_by(i => (rivals[i].at.x - ox_x).abs())
  for rank, outer in row {
    var x = rivals[outer].at.x
    for inner in row[..rank] {
      room = min(rivals[inner].room_needed(), rivals[outer].room_needed())
      x = if x < ox_x {
        min(x, rivals[inner].at.x - room)
      } else {
        max(x, rivals[inner].at.x + room)
      }
    }

    rivals[outer].at.x = x
  }
}

// It needs none in open water, and then more and more, up to its full elbow room at the shore.
fn Rival.room_needed(self) -> F64 {
  to_shore = shore_y - @at.y
  if to_shore >= last_stretch { 0.0 } else { elbow_room * (1.0 - to_shore / last_stretch) }
}
