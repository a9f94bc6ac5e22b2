import test_tabs { BrowserTab, css, wait }
import ./reading { gauge, rotation, start_race }
import ./rules/tricks { Trick }

with test_tabs

// Touches a point of the ox, in the measures of art/ox_figure.stet.
fn touch(tab: BrowserTab, x: F64, y: F64) {
  angle = rotation(tab, ".ox").to_radians()
  (sine, cosine) = (angle.sin(), angle.cos())

  // The camera keeps his crown 350 below the top.
  tab.point_at(css(".scene"), x * cosine - y * sine, 350.0 + x * sine + y * cosine)
  tab.pointer_down()
  tab.pointer_up()
}

fn gauges(tab: BrowserTab) -> List<Int> { Trick.all.map(trick => gauge(tab, ".for-{trick.name}")) }

fn tricks_done_for_touch(tab: BrowserTab, x: F64, y: F64) -> List<Trick> {
  before = gauges(tab)
  touch(tab, x, y)
  wait(750ms)
  after = gauges(tab)
  Trick.all.filter(trick => after[Int(trick)] < before[Int(trick)])
}

test "a touch on a horn is no tug at the ear below it" {
  set_time_limit(120s)
  expect tricks_done_for_touch(start_race(), 88.0, -14.0) == [Trick.horns]
}
