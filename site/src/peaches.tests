import test_tabs { BrowserTab, css }
import ./reading { position, start_race, wait_until }
import ./rules/point { Point }

with test_tabs

// Those that are near enough to be drawn.
fn floating(tab: BrowserTab) -> List<Point> {
  count = tab.count(css(".peach.afloat"))
  List.filled_by(count, i => position(tab, ".peach.afloat:nth-child({i + 1})"))
}

test "sixteen peaches float by in pairs, and stay where they are if nobody picks them" {
  set_time_limit(120s)
  tab = start_race()
  tab.set_frame_rate(10)
  var seen = List<Point>()
  wait_until(() => {
    for at in floating(tab) {
      if not seen.has(at) { seen.push(at) }
    }

    not tab.is_disabled("Leap")
  })

  expect seen.size == 16
  for pair in seen.chunks(2) { expect (pair[0].distance_to(pair[1]) - 520.0).abs() < 0.2 }
}
