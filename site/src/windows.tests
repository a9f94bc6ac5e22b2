import test_tabs { BoundingBox, BrowserTab, css, wait }
import ./reading { near_the_shore, position, start_race, wait_for_the_leap, wait_until }
import ./rules/ox { muzzle_length }
import ./rules/river { shore_y }

with test_tabs

// Phones held either way, tablets, and windows from half of a small screen to all of a large one.
fn windows() -> List<(Int, Int)> {
  var sizes = List<(Int, Int)>()
  for (short, long) in [(320, 568), (360, 700), (390, 844), (768, 1_024)] {
    sizes.extend([(short, long), (long, short)])
  }

  for width in [680, 900, 1_000, 1_900] {
    for height in 520..=1_000 by 80 { sizes.push((width, height)) }
  }

  sizes
}

// All that lies over the river during a race.
const any_panel = ".hint p, .opinions, button, .standings p, .course, .marker"

fn contains(outer: BoundingBox, inner: BoundingBox) -> Bool {
  outer.x <= inner.x
    and inner.x + inner.width <= outer.x + outer.width
    and outer.y <= inner.y
    and inner.y + inner.height <= outer.y + outer.height
}

// Whether these and the panels are all on the screen, with no panel over any of these.
fn are_in_sight(tab: BrowserTab, watched: [BoundingBox]) -> Bool {
  window = tab.bounding_box(css(".game"))
  panels = tab.bounding_boxes(css(any_panel))
  panels.all(panel => contains(window, panel))
    and watched.all(it => contains(window, it) and not panels.any(panel => panel.overlaps(it)))
}

test "the ring and a dashing ox stay in sight until he lands, and no button moves" {
  set_time_limit(600s)
  cases: List<(Text, List<(Int, Int)>)> = [
    ("left", [(680, 600), (320, 568)]),
    ("right", [(800, 600), (768, 1_024), (568, 320), (320, 568)]),
    ("down", [(1_000, 520), (680, 520), (900, 750)]),
  ]
  (second_key, sizes) = each(cases)
  tab = start_race()
  buttons_at_start = sizes.map(((width, height)) => {
    tab.resize(width, height)
    tab.bounding_boxes(css("button"))
  })

  wait_for_the_leap(tab)
  tab.press("up")
  var spoiled = Set<(Int, Int)>(), tenths = 0
  while position(tab, ".ox").y + muzzle_length < shore_y {
    if tenths == 6 { tab.press(second_key) }
    for i, (width, height) in sizes {
      tab.resize(width, height)
      expect tab.bounding_boxes(css("button")) == buttons_at_start[i]
      expect tab.is_visible(css(".hint p")) and tab.count(css(".gauge")) == 8
      expect width == 320 or tab.is_visible("The ox wants to…")
      watched = tab.bounding_boxes(css(".landing, .scene :is(.ox, .wet, .tail)"))
      if not are_in_sight(tab, watched) { spoiled.add((width, height)) }
    }

    expect tab.is_visible(css(".landing ellipse"))
    wait(100ms)
    tenths += 1
  }

  expect tenths > 20 and spoiled == Set()
}

test "in any window, nothing hides the ox or the ring as it nears the sand" {
  set_time_limit(400s)
  tab = near_the_shore()
  wait_until(() => position(tab, ".landing").y > position(tab, ".far-bank").y - 60.0)
  expect tab.is_visible("Get to the horns, and wait for the ring to reach the sand…")
  var spoiled = List<(Int, Int)>()
  for (width, height) in windows() {
    tab.resize(width, height)
    watched = tab.bounding_boxes(css(".landing ellipse, .ox"))
    panels = tab.bounding_boxes(css(".hint p, .opinions, button"))
    if panels.any(panel => watched.any(it => it.overlaps(panel))) { spoiled.push((width, height)) }
  }

  expect spoiled == []
}

test "in any window, the whole calendar stays on its paper" {
  set_time_limit(400s)
  tab = near_the_shore()
  wait_until(() => tab.is_visible("Race again"))
  var spoiled = List<(Int, Int)>()
  for (width, height) in windows() {
    tab.resize(width, height)
    if tab.overflows_horizontally(css(".results, .results :is(.scroll, .stack, ol)")) {
      spoiled.push((width, height))
    }
  }

  expect spoiled == []
}
