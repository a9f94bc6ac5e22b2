test "every row has all three kinds, inside the ropes and clear of the last leap" (seed: u32) {
  var rng = random.new(seed)
  river = River.generate(:dusk, edit rng)
  for row in river.features.chunks(5) {
    expect Kind.all.all(kind => row.any(feature => feature.kind == kind))
  }

  for feature in river.features {
    expect feature.at.x.abs() + feature.kind.half_width < half_width
    expect feature.at.y + feature.kind.half_length < shore_y - 800.0
  }
}

test "a clump of reeds is gone after two seconds of grazing, and its neighbor isn't" {
  near = Feature { id: 0, kind: :reeds, at: Point {} }
  far = Feature { id: 1, kind: :reeds, at: Point { x: 260.0 } }
  var river = River { features: [near, far] }
  for _ in 0..400 {
    expect river.has(:reeds, Point {})
    river.graze(Point {})
  }

  expect river.features == [far]
}
