import test_tabs { BrowserTab, css, wait }
import ./helpers/playing { start_race }
import ./helpers/reading { gauge, rotation }
import ./rules/tricks { Trick }

with test_tabs

// Touches a point of the ox, in the measures of art/ox_figure.stet.
fn touch(tab: BrowserTab, x: F64, y: F64) {
  angle = rotation(tab, ".ox").to_radians()
  (sine, cosine) = (angle.sin(), angle.cos())

  // The camera keeps his crown 350 below the top.
  tab.point_at(css(".scene"), x * cosine - y * sine, 350.0 + x * sine + y * cosine)
  tab.pointer_down()
  tab.pointer_up()
}

fn gauges(tab: BrowserTab) -> List<Int> { Trick.all.map(trick => gauge(tab, ".for-{trick.name}")) }

fn tricks_done_for_touch(tab: BrowserTab, x: F64, y: F64) -> List<Trick> {
  before = gauges(tab)
  touch(tab, x, y)
  wait(750ms)
  after = gauges(tab)
  Trick.all.filter(trick => after[Int(trick)] < before[Int(trick)])
}

test "a touch on a horn is no tug at the ear below it" {
  set_time_limit(120s)
  expect tricks_done_for_touch(start_race(), 88.0, -14.0) == [Trick.horns]
}

test "only the mouse's left button tugs an ear" {
  tab = start_race()
  tab.right_click(css(".spot.at-left_ear"))
  wait(1s)
  expect gauge(tab, ".for-left_ear") == 100
  tab.click(css(".spot.at-left_ear"))
  wait(1s)
  expect gauge(tab, ".for-left_ear") == 75
}

// Points of each part as it's drawn, from its tip to its root. A gauge shows only four uses.
const ear = [(118.0, 24.0), (100.0, 14.0), (66.0, 28.0)]
const horn = [(105.0, -68.0), (108.0, -22.0), (64.0, 6.0)]
const tail = [(0.0, -298.0), (0.0, -260.0), (0.0, -215.0)]

test "every part takes a touch along its whole length, whichever way he has turned" {
  set_time_limit(240s)
  (trick, points, mirror) = each(
    (Trick.left_ear, ear, -1.0),
    (Trick.right_ear, ear, 1.0),
    (Trick.tail, tail, 1.0),
    (Trick.horns, horn, -1.0),
    (Trick.horns, horn, 1.0),
  )
  tab = start_race()
  tab.press(each("left", "right"))
  wait(850ms)
  expect rotation(tab, ".ox").abs() == 28.0
  for (x, y) in points { expect tricks_done_for_touch(tab, mirror * x, y) == [trick] }
}
