test "every row has all three kinds, inside the ropes and clear of the last leap" (seed: u32) {
  var rng = random.new(seed)
  river = River.generate(:dusk, edit rng)
  for row in river.features.chunks(5) {
    expect Kind.all.all(kind => row.any(feature => feature.kind == kind))
  }

  for feature in river.features {
    expect feature.at.x.abs() + feature.kind.half_width < half_width
    expect feature.at.y + feature.kind.half_length < shore_y - 800.0
  }
}

test "peaches come in eight pairs across the middle, clear of reeds and eddies" (seed: u32) {
  var rng = random.new(seed)
  river = River.generate(:night, edit rng)
  spots = peach_spots(edit rng)
  expect spots.size == 16 and spots != peach_spots(edit rng)
  var last_y = 0.0
  for pair in spots.chunks(2) {
    expect (pair[0].distance_to(pair[1]) - 520.0).abs() < 0.001
    expect -half_width < pair[0].x < 0.0 < pair[1].x < half_width
    expect 500.0 < pair[0].y - last_y < 2_050.0
    last_y = pair[0].y
  }

  expect 6_150.0 < last_y < 7_200.0

  // An eddy reaches 110, as do the tallest reeds, and a peach's halo reaches 44.
  for feature in river.features.filter(it => it.kind != :swift) {
    expect spots.all(spot => spot.distance_to(feature.at) > 154.0)
  }
}

test "a clump of reeds is gone after two seconds of grazing, and its neighbor isn't" {
  near = Feature { id: 0, kind: :reeds, at: Point {} }
  far = Feature { id: 1, kind: :reeds, at: Point { x: 260.0 } }
  var river = River { features: [near, far] }
  for _ in 0..400 {
    expect river.has(:reeds, Point {})
    river.graze(Point {})
  }

  expect river.features == [far]
}
