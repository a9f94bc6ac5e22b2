const onward = Pull { wish: Wish { urge: :shore }, strength: 30 }

fn reeds(side: Side, strength: Strength) -> Pull {
  Pull { wish: Wish { urge: :reeds, side }, strength }
}

fn weigh_for(edit mind: Mind, ms: Int, pulls: [Pull]) {
  for _ in 0..ms / tick_ms { mind.weigh(pulls) }
}

test "his eyes move first, and he turns after" {
  var mind = Mind()
  weigh_for(edit mind, 350, [onward, reeds(:left, 31)])
  expect mind.gaze == Wish { urge: :reeds, side: :left }
  expect mind.following.urge == :shore and mind.heading == 0

  weigh_for(edit mind, 250, [onward, reeds(:left, 31)])
  expect mind.following.urge == :reeds and mind.heading == -50
}

test "an urge that passes within a glance never turns him" {
  var mind = Mind()
  weigh_for(edit mind, 300, [onward, reeds(:left, 90)])
  weigh_for(edit mind, 300, [onward, reeds(:right, 90)])
  expect mind.gaze.side == :right and mind.heading == 0
}

test "a tie goes to the urge that's listed first" {
  var mind = Mind()
  weigh_for(edit mind, 1_000, [onward, reeds(:left, 30)])
  expect mind.gaze.urge == :shore and mind.heading == 0
}
