test "a record falls to a better place, or to the same place in less time" {
  (place, ms, is_better) =
    each((1, 60_000, true), (2, 49_000, true), (2, 51_000, false), (3, 40_000, false))
  held = Finish { place: 2, ms: 50_000 }
  var records = Records {}
  records.enter(:dusk, held)
  records.enter(:dusk, Finish { place, ms })
  expect records.best(:dusk) == if is_better { Finish { place, ms } } else { held }
  expect records.best(:dawn) is none
}
