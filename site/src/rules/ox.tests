import ./river { Kind }

fn swim_for(edit ox: Ox, edit river: River, ms: Int) {
  for _ in 0..ms / tick_ms { ox.swim(edit river) }
}

// Where he is four seconds after these tricks.
fn position_after(take river: River, tricks: [Trick]) -> Point {
  var ox = Ox { speed: cruising_speed }
  for trick in tricks { _ = ox.feel(trick) }
  swim_for(edit ox, edit river, 4_000)
  ox.at
}

test "each trick moves him in its own way" {
  alone = position_after(River {}, [])
  expect alone.x == 0.0 and 539.0 < alone.y < 541.0
  expect -300.0 < position_after(River {}, [:left_ear]).x < -200.0
  expect 200.0 < position_after(River {}, [:right_ear]).x < 300.0
  expect position_after(River {}, [:right_ear, :horns]) == alone
  expect position_after(River {}, [:tail]).y > alone.y + 200.0
}

test "a dash and a stop for lunch each wait for a glance, as a turn does" {
  dashes = each(true, false)
  var ox = Ox { speed: cruising_speed }, river = River {}
  if dashes { expect ox.feel(:tail) } else { river = river_with(:reeds, 0.0, 150.0) }
  swim_for(edit ox, edit river, 350)
  expect ox.mind.gaze.urge != :shore and ox.speed == cruising_speed
  swim_for(edit ox, edit river, 100)
  expect if dashes { ox.speed > 170.0 } else { ox.speed < 100.0 }
}

test "the ropes stop him, however he's tugged" {
  (ear, x, rope) = each((Trick.left_ear, -600.0, -660.0), (Trick.right_ear, 600.0, 660.0))
  var ox = Ox { at: Point { x } }, river = River {}
  expect ox.feel(ear)
  swim_for(edit ox, edit river, 4_000)
  expect ox.at.x == rope
}

test "when he turns right, his tail swings left and his left ear leads" {
  var ox = Ox(), river = River {}
  expect ox.feel(:right_ear)
  swim_for(edit ox, edit river, 800)
  (offset, right, ahead) =
    each((Point { y: -100.0 }, -47.0, -88.3), (Point { x: -100.0 }, -88.3, 47.0))
  expected = Point { x: ox.at.x + right, y: ox.at.y + ahead }
  expect ox.point_on_body(offset).distance_to(expected) < 0.1
}

test "each tug turns him less than the last, and he ignores the fourth" {
  once = position_after(River {}, [Trick.right_ear; 1]).x
  twice = position_after(River {}, [Trick.right_ear; 2]).x
  thrice = position_after(River {}, [Trick.right_ear; 3]).x
  expect once > twice > thrice > 0.0

  var ox = Ox()
  for is_heeded in [true, true, true, false, false] { expect ox.feel(:right_ear) == is_heeded }
}

test "left alone, he turns aside for reeds, eats them and swims on" {
  var ox = Ox(), river = river_with(:reeds, each(-240.0, 0.0, 240.0), 900.0)
  swim_for(edit ox, edit river, 12_000)
  expect river.features.is_empty()
  expect ox.mind.following.urge == :shore and 1_250.0 < ox.at.y < 1_400.0
}

test "only a finished meal ends his hunger, which then grows again" {
  finishes = each(true, false)
  var ox = Ox { hungry_ms: 60_000 }, river = river_with(:reeds, 0.0, 300.0)
  while not ox.is_eating(river) { ox.swim(edit river) }
  if not finishes { expect ox.feel(:tail) }
  swim_for(edit ox, edit river, 2_000)
  expect river.features.is_empty() == finishes
  expect appetite(ox) == if finishes { 55 } else { 92 }

  swim_for(edit ox, edit river, 4_000)
  expect appetite(ox) == if finishes { 65 } else { 92 }
}

test "a fresh trick beats his appetite, and a worn one doesn't" {
  var ox = Ox(), river = river_with(:reeds, 100.0, 170.0)
  for urge in [mind.Urge.steady, :steady, :reeds] {
    _ = ox.feel(:horns)
    ox.swim(edit river)
    expect ox.mind.gaze.urge == urge
  }
}

test "each of his own opinions wins a tie with a trick, and loses to one more point" {
  (river, urge, strength) = each(
    (River {}, mind.Urge.shore, 30),
    (river_with(:reeds, 0.0, 200.0), mind.Urge.reeds, 55),
    (river_with(:eddy, 0.0, 200.0), mind.Urge.eddy, 85),
  )
  (power, winner) = each((strength, urge), (strength + 1, mind.Urge.dash))
  var ox = Ox { nudge: Nudge { trick: :tail, power } }, water = copy river
  ox.swim(edit water)
  expect ox.mind.gaze.urge == winner
}

test "left alone, he swims round an eddy" {
  var ox = Ox(), river = river_with(:eddy, each(-60.0, 0.0, 60.0), 700.0)
  for _ in 0..1_600 {
    ox.swim(edit river)
    expect not river.has(:eddy, ox.mouth())
  }

  expect ox.at.y > 900.0
}

test "swift water speeds him up, and an eddy that he's driven into slows him" {
  expect position_after(river_with(:swift, 0.0, 300.0), []).y > 740.0
  expect position_after(river_with(:eddy, 0.0, 260.0), [:tail]).y < 500.0
}

// How fast he's going after two and a half seconds with a peach, in water that's all of this kind.
fn chasing_speed_in(kind: Kind?) -> F64 {
  var ox = Ox()
  expect ox.feel(:peach)
  for _ in 0..500 {
    var river = if kind is some(it) { river_with(it, 0.0, ox.at.y + 45.0) } else { River {} }
    ox.swim(edit river)
  }

  expect ox.at.x == 0.0
  ox.speed.round()
}

// A dash is 250, swift water adds 110 to that, and an eddy leaves him 35%.
test "he chases as fast as a dash in swift water, which adds no more, and an eddy drags him" {
  expect chasing_speed_in(none) == 360.0 and chasing_speed_in(:swift) == 360.0
  expect chasing_speed_in(:eddy) == 126.0
}

test "a peach straightens him out of a turn" {
  var ox = Ox(), river = River {}
  expect ox.feel(:left_ear)
  swim_for(edit ox, edit river, 700)
  expect ox.mind.heading == -full_turn and ox.feel(:peach)
  swim_for(edit ox, edit river, 600)
  expect ox.mind.heading == 0
}

test "a fresh tickle takes him away from his lunch, however hungry he is" {
  var ox = Ox { hungry_ms: each(0, 60_000) }
  var river = river_with(:reeds, each(-200.0, 0.0, 60.0), 700.0)
  while not ox.is_eating(river) { ox.swim(edit river) }
  swim_for(edit ox, edit river, 600)
  expect ox.feel(:tail)
  swim_for(edit ox, edit river, 4_000)
  expect river.features.size == 1 and ox.at.y > 900.0
}
