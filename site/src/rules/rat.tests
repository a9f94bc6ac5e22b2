fn ms_to_shore(leap: Leap) -> Int {
  var rat = Rat.leaping(leap), ms = 0
  while rat is not :ashore(_) {
    rat = rat.moved_on()
    ms += tick_ms
  }

  ms
}

test "a leap from a fast ox lands, where the same leap from a slow one ends in a long paddle" {
  from = Point { y: shore_y - 370.0 }
  expect Leap(from, 200.0).reaches_shore() and ms_to_shore(Leap(from, 200.0)) == 700

  // This one is 60 short, which is a second of paddling.
  expect not Leap(from, 100.0).reaches_shore()
  expect 1_700 <= ms_to_shore(Leap(from, 100.0)) <= 1_705
}
