// The ten other animals. Each crosses as it does in the tale, a little faster or slower each time.
import random
import ./point { Point }
import ./river { Crossing, shore_y }
import ./units { per_tick }
import ./zodiac { Animal }

// How much of the river an animal has crossed, in percent, after each tenth of its time.
table Pace   | percents: [Int; 11] {
  steady     | [0, 10, 20, 30, 40, 50, 60, 70, 80, 90, 100]
  tiring     | [0, 13, 26, 38, 49, 59, 68, 77, 85, 93, 100]
  hopping    | [0, 13, 19, 33, 39, 53, 59, 73, 79, 92, 100]
  distracted | [0, 14, 29, 44, 58, 70, 72, 74, 77, 88, 100]
  late       | [0, 8, 17, 26, 35, 44, 54, 64, 75, 87, 100]
}

data Entrant { animal: Animal, lane: F64, usual_ms: Int, pace: Pace }

const entrants = [
  Entrant { animal: :tiger, lane: -230.0, usual_ms: 44_000, pace: :steady },
  Entrant { animal: :rabbit, lane: 230.0, usual_ms: 45_500, pace: :hopping },
  Entrant { animal: :dragon, lane: -430.0, usual_ms: 47_000, pace: :distracted },
  Entrant { animal: :snake, lane: 530.0, usual_ms: 48_500, pace: :late },
  Entrant { animal: :horse, lane: 430.0, usual_ms: 50_000, pace: :steady },
  Entrant { animal: :goat, lane: -630.0, usual_ms: 52_000, pace: :steady },
  Entrant { animal: :monkey, lane: -530.0, usual_ms: 53_500, pace: :hopping },
  Entrant { animal: :rooster, lane: 630.0, usual_ms: 55_000, pace: :tiring },
  Entrant { animal: :dog, lane: -330.0, usual_ms: 58_000, pace: :distracted },
  Entrant { animal: :pig, lane: 330.0, usual_ms: 61_000, pace: :tiring },
]

const luck_ms = 3_000

// Two rivals on the beach stand at least this far apart, which is a little more than a face's
// width.
const elbow_room = 115.0

// They start to make that room this far out, so that nobody has to jump aside when one lands.
const shallows = 400.0

pub data Rival { key animal: Animal, lane: F64, pace: Pace, lands_at_ms: Int, at: Point }

// A race that left one out could never have a calendar.
pub spec fn has_all_ten(rivals: [Rival]) -> Bool {
  every animal: Animal {
    animal is :rat | :ox or rivals.any(rival => rival.animal == animal)
  }
}

pub fn line_up(crossing: Crossing, edit rng: random.Rng) -> List<Rival> {
  claim has_all_ten(result)

  entrants.map(entrant => Rival {
    animal: entrant.animal,
    lane: entrant.lane,
    pace: entrant.pace,
    lands_at_ms: (entrant.usual_ms + rng.between(-luck_ms, luck_ms)) * crossing.rival_percent / 100,
    at: Point { x: entrant.lane },
  })
}

pub fn Rival.swim(edit self, clock_ms: Int, ox_at: Point) {
  x = @at.x + per_tick(4.0 * (@clear_of(ox_at) - @at.x).clamp(-90.0, 90.0))
  @at = Point { x, y: shore_y * @share_crossed(clock_ms) }
}

fn Rival.share_crossed(self, clock_ms: Int) -> F64 {
  if clock_ms >= @lands_at_ms { return 1.0 }
  tenth = clock_ms * 10 / @lands_at_ms
  within = F64(clock_ms * 10 % @lands_at_ms) / F64(@lands_at_ms)
  (from, to) = (@pace.percents[tenth], @pace.percents[tenth + 1])
  (F64(from) + F64(to - from) * within) / 100.0
}

// A rival leaves its lane to give the ox room, which costs it no time.
fn Rival.clear_of(self, ox_at: Point) -> F64 {
  if not (-300.0 < @at.y - ox_at.y < 300.0) { return @lane }

  // Each lane keeps a different distance, so that two who give way are seldom in one place.
  spread = (@lane - ox_at.x).clamp(-100.0, 100.0) * 0.4
  if @at.x < ox_at.x {
    min(@lane, ox_at.x - 195.0 + spread)
  } else {
    max(@lane, ox_at.x + 195.0 + spread)
  }
}

// Whoever is nearest to the ox's line stays put, and each of the others moves outward until it's
// clear of those within. So nobody is pushed into his way.
pub fn spread_out(edit rivals: List<Rival>, ox_x: F64) {
  // This moves them only sideways, so it can't change who lands when.
  claim rivals.size == old rivals.size
  claim every i, was in old rivals {
    identical(rivals[i], Rival { ..was, at: Point { ..was.at, x: rivals[i].at.x } })
  }

  var row = List<Int>()
  for i, rival in rivals {
    if rival.room_needed() > 0.0 { row.push(i) }
  }

  row.sort_by(i => (rivals[i].at.x - ox_x).abs())
  for rank, outer in row {
    var x = rivals[outer].at.x
    for inner in row[..rank] {
      room = min(rivals[inner].room_needed(), rivals[outer].room_needed())
      x = if x < ox_x {
        min(x, rivals[inner].at.x - room)
      } else {
        max(x, rivals[inner].at.x + room)
      }
    }

    rivals[outer].at.x = x
  }
}

fn Rival.room_needed(self) -> F64 { elbow_room * (1.0 - (shore_y - @at.y) / shallows) }
