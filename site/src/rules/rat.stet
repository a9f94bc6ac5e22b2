// The rat's whole race: the ride, the one leap, and the paddle if it falls short.
import ./ox { Ox }
import ./point { Point }
import ./rider { Rider }
import ./river { shore_y }
import ./units { per_tick, tick_ms }

pub const flight_ms = 700

const standing_leap = 240.0
const paddling_speed = 60.0

pub data Leap { from: Point, to: Point, flown_ms: Int = 0 }

pub type Rat = riding(Rider) | leaping(Leap) | paddling(Point) | ashore(Point)

// His race only goes forward, and a leap can't be aimed again or begun again in the air.
pub spec fn Rat.may_become(self, next: Rat) -> Bool {
  match (self, next) {
    (:riding(_), :riding(_) | :leaping(_)) => true
    (:leaping(was), :leaping(now)) => identical(now.to, was.to) and now.flown_ms >= was.flown_ms
    (:leaping(_) | :paddling(_), :paddling(_) | :ashore(_)) => true
    (:ashore(_), :ashore(_)) => true
    else => false
  }
}

pub fn Rat.position(self, ox: Ox) -> Point {
  match self {
    :riding(on_back) => ox.point_on_body(on_back.offset())
    :leaping(leap) => leap.from.toward(leap.to, leap.share_flown())
    :paddling(at) | :ashore(at) => at
  }
}

pub fn Leap.share_flown(self) -> F64 { F64(@flown_ms) / F64(flight_ms) }

// He carries the ox's speed with him, and never goes far up the beach.
pub fn Leap.new(from: Point, ox_speed: F64) -> Leap {
  length = standing_leap + ox_speed * F64(flight_ms) / 1000.0
  Leap { from, to: Point { x: from.x, y: min(from.y + length, shore_y + 70.0) } }
}

pub fn Leap.reaches_shore(self) -> Bool { @to.y >= shore_y }

// What he's doing one tick later, once he has left the ox.
pub fn Rat.moved_on(self) -> Rat {
  match self {
    :leaping(leap) if leap.flown_ms + tick_ms >= flight_ms => down_at(leap.to)
    :leaping(leap) => :leaping(Leap { ..leap, flown_ms: leap.flown_ms + tick_ms })
    :paddling(at) => down_at(Point { x: at.x, y: at.y + per_tick(paddling_speed) })
    :riding(_) | :ashore(_) => self
  }
}

fn down_at(point: Point) -> Rat {
  if point.y >= shore_y { :ashore(point) } else { :paddling(point) }
}
