import test_tabs { css }
import ./reading { near_the_shore, position, wait_until }

with test_tabs

// Phones held either way, tablets, and windows from half of a small screen to all of a large one.
fn windows() -> List<(Int, Int)> {
  var sizes = List<(Int, Int)>()
  for (short, long) in [(320, 568), (360, 700), (390, 844), (768, 1_024)] {
    sizes.extend([(short, long), (long, short)])
  }

  for width in [680, 900, 1_000, 1_900] {
    for height in 520..=1_000 by 80 { sizes.push((width, height)) }
  }

  sizes
}

test "in any window, nothing hides the ox or the ring as it nears the sand" {
  set_time_limit(400s)
  tab = near_the_shore()
  wait_until(() => position(tab, ".landing").y > position(tab, ".far-bank").y - 60.0)
  expect tab.is_visible("Get to the horns, and wait for the ring to reach the sand…")
  var spoiled = List<(Int, Int)>()
  for (width, height) in windows() {
    tab.resize(width, height)
    watched = tab.bounding_boxes(css(".landing ellipse, .ox"))
    panels = tab.bounding_boxes(css(".hint p, .opinions, button"))
    if panels.any(panel => watched.any(it => it.overlaps(panel))) { spoiled.push((width, height)) }
  }

  expect spoiled == []
}

test "in any window, the whole calendar stays on its paper" {
  set_time_limit(400s)
  tab = near_the_shore()
  wait_until(() => tab.is_visible("Race again"))
  var spoiled = List<(Int, Int)>()
  for (width, height) in windows() {
    tab.resize(width, height)
    if tab.overflows_horizontally(css(".results, .results :is(.scroll, .stack, ol)")) {
      spoiled.push((width, height))
    }
  }

  expect spoiled == []
}
