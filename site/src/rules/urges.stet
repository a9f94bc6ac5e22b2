// Where each of the ox's urges comes from, and how strong it is.
import ./mind { Pull, Side, Wish }
import ./point { Point }
import ./river { Feature, River }
import ./tricks { Trick }
import ./units { Strength }

// He always means to get across, so anything weaker than this has no effect on him.
pub const shore = Pull { wish: Wish { urge: :shore }, strength: 30 }

// The nearest reeds that he hasn't passed pull harder the closer and the hungrier he is.
pub fn toward_reeds(river: River, mouth: Point, hungry_ms: Int) -> Pull {
  ahead = river.features.filter(it => {
    it.kind == :reeds and (it.at.y > mouth.y or it.covers(mouth))
  })

  clump = nearest(ahead, mouth) else return Pull { wish: Wish { urge: :reeds }, strength: 0 }
  appetite = min(55.0 + F64(hungry_ms) / 400.0, 92.0)
  strength = by_distance(appetite, mouth.distance_to(clump.at), full_at: 130.0, gone_at: 620.0)
  Pull { wish: Wish { urge: :reeds, side: side_of(clump.at.x - mouth.x) }, strength }
}

// He shies from the nearest eddy that lies in his path.
pub fn from_eddy(river: River, mouth: Point) -> Pull {
  in_path = river.features.filter(it => {
    it.kind == :eddy and it.at.y > mouth.y - 60.0 and (it.at.x - mouth.x).abs() < 135.0
  })

  eddy = nearest(in_path, mouth) else return Pull { wish: Wish { urge: :eddy }, strength: 0 }
  side: Side = if eddy.at.x > mouth.x { :left } else { :right }
  strength = by_distance(85.0, mouth.distance_to(eddy.at), full_at: 130.0, gone_at: 330.0)
  Pull { wish: Wish { urge: :eddy, side }, strength }
}

fn nearest(features: [Feature], point: Point) -> Feature? {
  features.min_by(feature => point.distance_to(feature.at))
}

fn by_distance(most: F64, distance: F64, full_at: F64, gone_at: F64) -> Strength {
  closeness = ((gone_at - distance) / (gone_at - full_at)).clamp(0.0, 1.0)
  (most * closeness).to_int_clamped(0, 100)
}

// "Ahead" is wide, since he drifts on for a glance before he straightens out.
fn side_of(offset: F64) -> Side {
  if offset < -75.0 { :left } else if offset > 75.0 { :right } else { :ahead }
}

// The last trick that he took notice of. He has room in his head for only one.
pub data Nudge { trick: Trick = :horns, power: Strength = 0, age_ms: Size = 0 }

table wish_for(trick: Trick) -> Wish {
  :left_ear  => Wish { urge: :veer, side: :left }
  :right_ear => Wish { urge: :veer, side: :right }
  :horns     => Wish { urge: :steady }
  :tail      => Wish { urge: :dash }
  :peach     => Wish { urge: :chase }
}

// A nudge keeps its strength for a little longer than a glance, so that it has time to work.
// A peach keeps it until he's fed.
pub fn Nudge.pull(self) -> Pull {
  claim result.strength <= @power and not result.wish.urge.is_his_own()
  claim if @age_ms <= 350 or @trick == :peach { result.strength == @power }
  claim if @age_ms >= 3_500 and @trick != :peach { result.strength == 0 }

  ms_per_point = if @trick is :left_ear | :right_ear { 12 } else { 26 }
  faded = if @trick == :peach { 0 } else { max(0, @age_ms - 450) / ms_per_point }
  Pull { wish: wish_for(@trick), strength: max(0, @power - faded) }
}

// It's the same nudge, one tick later.
pub spec fn Nudge.has_aged(self, before: Nudge) -> Bool {
  @trick == before.trick and @power == before.power and @age_ms == before.age_ms + 5
}
