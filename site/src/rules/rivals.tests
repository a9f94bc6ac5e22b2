test "every animal but the rat and the ox is a rival" {
  expect entrants.map(entrant => entrant.animal) == Animal.all[2..]
}

test "a rival only goes forward, and touches the shore just when it's due" (seed: u32) {
  var rng = random.new(seed)
  var field = starting_rivals(:dusk, edit rng)
  for edit rival in field {
    for clock_ms in 0..70_000 by 500 {
      before = rival.at.y
      rival.swim(clock_ms, Point {})
      expect before <= rival.at.y
      expect (rival.at.y >= shore_y) == (clock_ms >= rival.lands_at_ms)
    }
  }
}

test "a rival gives way to the ox, and goes back to its lane when he has gone" {
  var pig = Rival { animal: :pig, lane: 0.0, pace: :steady, lands_at_ms: 60_000, at: Point {} }
  for _ in 0..400 { pig.swim(0, Point { x: -10.0 }) }
  expect pig.at.x > 150.0
  for _ in 0..400 { pig.swim(0, Point { y: 900.0 }) }
  expect pig.at.x < 1.0
}

test "a rival needs no room in open water, and all of it by the shore" {
  (y, room) = each((0.0, 0.0), (7_800.0, 0.0), (8_000.0, 57.5), (8_200.0, 115.0))
  pig = Rival { animal: :pig, lane: 0.0, pace: :steady, lands_at_ms: 60_000, at: Point { y } }
  expect pig.room_needed() == room
}
