// The river, with its reeds, eddies, swift water and waves.
import random
import ./point { Point }
import ./units { per_tick, tick_ms }

pub const shore_y = 8_200.0

// Ropes keep the ox within this distance of the middle.
pub const half_width = 660.0

// A rival's time is multiplied by `rival_percent`, so a lower one makes a harder race.
pub table Crossing | title: Str | blurb: Str                 | wave_gap: F64 | rival_percent: Int {
  dawn             | "Dawn"     | "Few waves, sleepy rivals" | 3_600.0       | 130
  dusk             | "Dusk"     | "Choppy, and a real race"  | 2_700.0       | 109
  night            | "Night"    | "High water, no mercy"     | 2_150.0       | 100
}

// Each crossing is harder than the last.
claim Crossing.dawn.wave_gap > Crossing.dusk.wave_gap > Crossing.night.wave_gap
claim Crossing.dawn.rival_percent > Crossing.dusk.rival_percent > Crossing.night.rival_percent

pub table Kind | half_width: F64 | half_length: F64 {
  reeds        | 85.0            | 70.0
  eddy         | 110.0           | 110.0
  swift        | 95.0            | 270.0
}

pub data Feature { key id: Int, kind: Kind, at: Point, grazed_ms: Int = 0 }

pub fn Feature.covers(self, point: Point) -> Bool {
  ((point.x - @at.x) / @kind.half_width).hypot((point.y - @at.y) / @kind.half_length) <= 1.0
}

// A clump of reeds takes this long to eat.
pub const meal_ms = 2_000

// A wave spans the river, and rolls toward the swimmers.
pub data Wave { key id: Int, y: F64 }

pub const wave_speed = 150.0

pub data River { features: List<Feature> = [], waves: List<Wave> = [] }

const row_gap = 680.0

fn row_y(row: Int) -> F64 { 900.0 + row_gap * F64(row) }

pub fn River.generate(crossing: Crossing, edit rng: random.Rng) -> River {
  var river = River {}
  for row in 0..10 { river.add_row(row_y(row), edit rng) }
  for id in 0..14 {
    river.waves.push(Wave { id, y: crossing.wave_gap * F64(id + 1) + jitter(edit rng, 300.0) })
  }

  river
}

// Each row repeats the three kinds in an order of its own, so no lane is safe all the way across.
fn River.add_row(edit self, y: F64, edit rng: random.Rng) {
  kinds = rng.sample(Kind.all, 3)
  for column in 0..5 {
    x = 260.0 * F64(column - 2)
    at = Point { x: x + jitter(edit rng, 20.0), y: y + jitter(edit rng, 65.0) }
    @features.push(Feature { id: @features.size, kind: kinds[column % 3], at })
  }
}

// Eight pairs, each between two rows, where there are no reeds or eddies.
pub fn peach_spots(edit rng: random.Rng) -> List<Point> {
  var spots = List<Point>()
  for row in 1..=8 {
    middle = jitter(edit rng, 60.0)
    y = row_y(row) + row_gap / 2.0 + jitter(edit rng, 80.0)
    spots.extend([Point { x: middle - 260.0, y }, Point { x: middle + 260.0, y }])
  }

  spots
}

fn jitter(edit rng: random.Rng, most: F64) -> F64 { (rng.float() * 2.0 - 1.0) * most }

pub fn River.has(self, kind: Kind, point: Point) -> Bool {
  @features.any(feature => feature.kind == kind and feature.covers(point))
}

// Eats for one tick from any reeds at this point.
pub fn River.graze(edit self, point: Point) {
  for edit feature in @features {
    if feature.kind == :reeds and feature.covers(point) { feature.grazed_ms += tick_ms }
  }

  @features.retain(feature => feature.grazed_ms < meal_ms)
}

pub fn River.roll_waves(edit self) {
  for edit wave in @waves { wave.y -= per_tick(wave_speed) }
}
