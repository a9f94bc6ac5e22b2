import random
import test_tabs { BoundingBox, BrowserTab, css, wait }
import ./helpers/playing { at_the_calendar, pick_one, start_race, wait_for_the_leap, wait_until }
import ./helpers/reading { position, rotation }
import ./rules/ox { muzzle_length }
import ./rules/point { Point }
import ./rules/reach { ring_reach }
import ./rules/river { shore_y }

with test_tabs

// Phones held either way, tablets, and windows from half of a small screen to all of a large one.
fn windows() -> List<(Int, Int)> {
  var sizes = List<(Int, Int)>()
  for (short, long) in [(320, 568), (360, 700), (390, 844), (768, 1_024)] {
    sizes.extend([(short, long), (long, short)])
  }

  for width in [680, 900, 1_000, 1_900] {
    for height in 520..=1_000 by 80 { sizes.push((width, height)) }
  }

  sizes
}

// Those, the narrowest and shortest of each shape, and more that are drawn at random.
fn odd_windows() -> List<(Int, Int)> {
  var sizes = windows(), rng = random.new(0)
  for short in [320, 500, 501, 568, 660, 661, 1_440] {
    for long in [max(short + 1, 568), short * 2, short * 4] {
      sizes.extend([(short, long), (long, short)])
    }
  }

  for _ in 0..30 {
    (short, long) = (320 + rng.below(700), 568 + rng.below(800))
    sizes.extend([(short, long), (long, short)])
  }

  sizes
}

// All that lies over the river during a race.
const any_panel = ".hint p, .opinions, button, .standings p, .course, .marker"

const whole_ox = ".scene :is(.ox, .wet, .tail, .leg)"

fn contains(outer: BoundingBox, inner: BoundingBox) -> Bool {
  outer.x <= inner.x
    and inner.x + inner.width <= outer.x + outer.width
    and outer.y <= inner.y
    and inner.y + inner.height <= outer.y + outer.height
}

// Whether these and the panels are all on the screen, with no panel over any of these.
fn are_in_sight(tab: BrowserTab, watched: [BoundingBox]) -> Bool {
  window = tab.bounding_box(css(".game"))
  panels = tab.bounding_boxes(css(any_panel))
  panels.all(panel => contains(window, panel))
    and watched.all(it => contains(window, it) and not panels.any(panel => panel.overlaps(it)))
}

test "the ring and a dashing ox stay in sight until he lands, and no button moves" {
  set_time_limit(600s)
  cases: List<(Text, List<(Int, Int)>)> = [
    ("left", [(680, 600), (320, 568)]),
    ("right", [(800, 600), (768, 1_024), (568, 320), (320, 568)]),
    ("down", [(1_000, 520), (680, 520), (900, 750)]),
  ]
  (second_key, sizes) = each(cases)
  tab = start_race()
  buttons_at_start = sizes.map(((width, height)) => {
    tab.resize(width, height)
    tab.bounding_boxes(css("button"))
  })

  wait_for_the_leap(tab)
  tab.press("up")
  var spoiled = Set<(Int, Int)>(), tenths = 0
  while position(tab, ".ox").y + muzzle_length < shore_y {
    if tenths == 6 { tab.press(second_key) }
    for i, (width, height) in sizes {
      tab.resize(width, height)
      expect tab.bounding_boxes(css("button")) == buttons_at_start[i]
      expect tab.is_visible(css(".hint p")) and tab.count(css(".gauge")) == 9
      expect width == 320 or tab.is_visible("The ox wants to…")
      watched = tab.bounding_boxes(css(".landing, {whole_ox}"))
      if not are_in_sight(tab, watched) { spoiled.add((width, height)) }
    }

    expect tab.is_visible(css(".landing ellipse"))
    wait(100ms)
    tenths += 1
  }

  expect tenths > 20 and spoiled == Set()
}

// Where the ox's crown is on the screen, and how many pixels there are to a unit of the river.
data Camera { crown: Point, scale: F64 }

// The horns take a touch within 52 of the crown.
fn read_camera(tab: BrowserTab) -> Camera {
  spot = tab.bounding_box(css(".spot.at-horns"))
  crown = Point { x: spot.x + spot.width / 2.0, y: spot.y + spot.height / 2.0 }
  Camera { crown, scale: spot.width / 104.0 }
}

// The corners of each of his parts as he's drawn now, in the river's units from his crown.
fn corners_of_ox(tab: BrowserTab) -> List<Point> {
  Camera { crown, scale } = read_camera(tab)
  var corners = List<Point>()
  for box in tab.bounding_boxes(css(whole_ox)) {
    for (x, y) in [(box.x, box.y), (box.x + box.width, box.y + box.height)] {
      corners.push(Point { x: (x - crown.x) / scale, y: (y - crown.y) / scale })
    }
  }

  corners
}

// The least box on the screen that's centered on the ox, and holds all these points.
fn Camera.lane_around(self, points: [Point]) -> BoundingBox {
  var half_width = 0.0, top = 0.0, bottom = 0.0
  for point in points {
    half_width = max(half_width, point.x.abs() * @scale)
    top = min(top, point.y * @scale)
    bottom = max(bottom, point.y * @scale)
  }

  BoundingBox {
    x: @crown.x - half_width,
    y: @crown.y + top,
    width: 2.0 * half_width,
    height: bottom - top,
  }
}

fn are_panels_readable(tab: BrowserTab) -> Bool {
  panels = tab.bounding_boxes(css(".hint p, .opinions, button"))
  panels.all(panel => panels.count(other => other.overlaps(panel)) == 1)
    and tab.bounding_boxes(css(".gauge")).count(gauge => gauge.width >= 40.0) == 9
    and not tab.overflows_horizontally(css(".hint p, .opinions, .pad, .pad button"))
}

test "in any window, nothing lies over any place where the ox or the ring can be" {
  set_time_limit(600s)
  tab = start_race(has_touch_screen: each(true, false))
  var reached = corners_of_ox(tab)
  tab.press("left")
  wait(850ms)
  expect rotation(tab, ".ox") == 28.0
  reached += corners_of_ox(tab)
  tab.press("down")

  // This is the longest hint. With the rat on the horns, the camera is still following the ox.
  wait_for_the_leap(tab)
  wait_until(() => position(tab, ".landing").y > position(tab, ".far-bank").y - 60.0)
  expect tab.is_visible("Get to the horns, and wait for the ring to reach the sand…")

  // Half of the ring's stroke lies outside its box.
  ring = tab.bounding_box(css(".landing ellipse"))
  scale = read_camera(tab).scale
  edge = Point { x: ring.width / scale / 2.0 + 3.0, y: ring.height / scale / 2.0 + 3.0 }
  (least, most) = ring_reach()
  reached.push(Point { x: least.x - edge.x, y: least.y - edge.y })
  reached.push(Point { x: most.x + edge.x, y: most.y + edge.y })

  var spoiled = List<(Int, Int)>(), cramped = List<(Int, Int)>()
  sizes = odd_windows()
  for (width, height) in sizes {
    tab.resize(width, height)
    camera = read_camera(tab)
    watched = tab.bounding_boxes(css(".landing, {whole_ox}")) + [camera.lane_around(reached)]
    if not are_in_sight(tab, watched) { spoiled.push((width, height)) }

    // It would be easy to make room by shrinking the ox to a speck, or by squeezing the panels.
    if camera.scale < 0.33 or not are_panels_readable(tab) { cramped.push((width, height)) }
  }

  expect spoiled == [] and cramped == []
}

test "in any window, a chase for the shore leaves the ring in sight and the panels as they were" {
  set_time_limit(600s)
  tab = start_race()
  tab.set_frame_rate(10)
  buttons_at_start = windows().map(((width, height)) => {
    tab.resize(width, height)
    tab.bounding_boxes(css("button"))
  })

  pick_one(tab)
  tab.press("down")
  wait(20s)
  wait_until(() => position(tab, ".ox").y > shore_y - 900.0)
  tab.press("e")
  wait_until(() => tab.is_visible("Leap now!"))
  expect tab.texts(css(".strongest .name")) == ["Chase peach"]
  ring = position(tab, ".landing")
  expect ring.y - position(tab, ".ox").y > 450.0

  var spoiled = List<(Int, Int)>()
  for i, (width, height) in windows() {
    tab.resize(width, height)
    expect tab.bounding_boxes(css("button")) == buttons_at_start[i]
    is_legible = are_panels_readable(tab) and not tab.overflows_horizontally(css(".opinions .name"))
    watched = tab.bounding_boxes(css(".landing, .dangling, {whole_ox}"))
    if not is_legible or not are_in_sight(tab, watched) { spoiled.push((width, height)) }
  }

  expect spoiled == []
  tab.press("space")
  wait(100ms)
  expect tab.count(css(".dangling")) == 0
  wait(700ms)
  expect position(tab, ".rat.is-cheering") == ring
}

test "in any window, neither marker hides the other when they're level" {
  set_time_limit(120s)
  tab = start_race()
  for (width, height) in windows() {
    tab.resize(width, height)
    markers = tab.bounding_boxes(css(".marker"))
    expect markers.size == 2 and not markers[0].overlaps(markers[1])
  }
}

test "in any window, the whole calendar stays on its paper" {
  set_time_limit(400s)
  tab = at_the_calendar()
  var spoiled = List<(Int, Int)>()
  for (width, height) in windows() {
    tab.resize(width, height)
    paper = tab.bounding_box(css(".scroll"))
    warning = tab.bounding_box(css(".birthday small", showing: "lunar New Year"))
    spills =
      tab.overflows_horizontally(css(".results, .results :is(.scroll, .stack, ol, .birthday)"))
    if spills or not contains(paper, warning) { spoiled.push((width, height)) }
  }

  expect spoiled == []
}
