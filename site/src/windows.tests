import test_tabs { css }
import ./reading { near_the_shore, position, wait_until }

with test_tabs

test "nothing hides the ring as it nears the sand" {
  set_time_limit(400s)
  tab = near_the_shore()
  wait_until(() => position(tab, ".landing").y > position(tab, ".far-bank").y - 60.0)
  expect tab.is_visible("Get to the horns, and wait for the ring to reach the sand…")
  tab.resize(900, 750)
  expect not tab.bounding_box(css(".hint p")).overlaps(tab.bounding_box(css(".landing ellipse")))
}
