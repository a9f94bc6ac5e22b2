import ./river { Kind }

// It's off the middle, so that a place can't be mistaken for a distance.
const his_mouth = Point { x: 300.0, y: 1_000.0 }

// Each feature is given by how far it is to his right, and how far ahead.
fn river_of(features: [(Kind, F64, F64)]) -> River {
  var river = River {}
  for id, (kind, right, ahead) in features {
    at = Point { x: his_mouth.x + right, y: his_mouth.y + ahead }
    river.features.push(Feature { id, kind, at })
  }

  river
}

// Which way it pulls, or none if it doesn't pull at all.
fn way_of(pull: Pull) -> Side? {
  if pull.strength > 0 { pull.wish.side } else { none }
}

fn way_to_reeds(right: F64, ahead: F64) -> Side? {
  way_of(toward_reeds(river_of([(:reeds, right, ahead)]), his_mouth, 0))
}

test way_to_reeds {
  -80.0, 200.0 => :left
  80.0, 200.0  => :right
  70.0, 200.0  => :ahead
  -70.0, 200.0 => :ahead
  0.0, 600.0   => :ahead
  0.0, 620.0   => none
  0.0, -60.0   => :ahead  // His mouth is still in this clump.
  100.0, -10.0 => none
}

fn way_from_eddy(right: F64, ahead: F64) -> Side? {
  way_of(from_eddy(river_of([(:eddy, right, ahead)]), his_mouth))
}

test way_from_eddy {
  130.0, 200.0  => :left
  -130.0, 200.0 => :right
  0.0, 320.0    => :right
  0.0, 330.0    => none
  140.0, 200.0  => none
  -140.0, 200.0 => none
  10.0, -50.0   => :left
  10.0, -70.0   => none
}

fn longing(ahead: F64, hungry_ms: Int) -> Int {
  toward_reeds(river_of([(:reeds, 0.0, ahead)]), his_mouth, hungry_ms).strength
}

test longing {
  100.0, 0         => 55
  100.0, 10_000    => 80
  100.0, 3_600_000 => 92
  375.0, 10_000    => 40
}

test "he attends to the nearest reeds and the nearest eddy, and to nothing else" {
  var river = river_of([
    (:reeds, 200.0, 400.0),
    (:reeds, -200.0, 250.0),
    (:eddy, 50.0, 300.0),
    (:eddy, -50.0, 200.0),
    (:swift, 100.0, 50.0),
  ])
  if each(false, true) { river.features.reverse() }
  expect toward_reeds(river, his_mouth, 0).wish == Wish { urge: :reeds, side: :left }
  expect from_eddy(river, his_mouth).wish == Wish { urge: :eddy, side: :right }
}
