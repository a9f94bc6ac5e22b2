test "a record falls to a better place, or to the same place in less time" {
  (place, ms, is_better) =
    each((1, 60_000, true), (2, 49_000, true), (2, 51_000, false), (3, 40_000, false))
  held = Finish { place: 2, ms: 50_000 }
  var records = Records {}
  records.enter(:dusk, held)
  records.enter(:dusk, Finish { place, ms })
  expect records.best(:dusk) == if is_better { Finish { place, ms } } else { held }
  expect records.best(:dawn) is none
}

test "each crossing keeps the best of its own results" (results: List<(Crossing, Finish)>) {
  var records = Records {}
  for (crossing, finish) in results { records.enter(crossing, finish) }
  for crossing in Crossing.all {
    own = results.filter(it => it.0 == crossing).map(it => it.1)
    expect records.best(crossing) == own.sorted_by(it => it.ms).sorted_by(it => it.place).first()
  }
}
