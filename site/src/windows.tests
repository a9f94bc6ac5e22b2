// The layout at the usual size of text, for what takes a race in motion or another screen: that
// nothing moves or gets covered in a dashing finish or a chase, the markers at the start, the first
// screen on a phone, and the calendar. test/race_layout.mjs checks the race's panels at rest.
import test_tabs { BoundingBox, BrowserTab, css, open_blank_tab, wait }
import ./helpers/layouts { layouts }
import ./helpers/playing { at_the_calendar, pick_one, start_race, wait_for_the_leap, wait_until }
import ./helpers/reading { gauge, position }
import ./rules/ox { muzzle_length }
import ./rules/river { shore_y }

with test_tabs

fn windows() -> List<(Int, Int)> { layouts().phones + layouts().tablets_and_desktops }

// All that lies over the river during a race.
const any_panel = ".hint p, .opinions, button, .standings p, .course, .marker"

const whole_ox = ".scene :is(.ox, .wet, .tail, .leg)"

fn contains(outer: BoundingBox, inner: BoundingBox) -> Bool {
  outer.x <= inner.x
    and inner.x + inner.width <= outer.x + outer.width
    and outer.y <= inner.y
    and inner.y + inner.height <= outer.y + outer.height
}

// Whether these and the panels are all on the screen, with no panel over any of these.
fn are_in_sight(tab: BrowserTab, watched: [BoundingBox]) -> Bool {
  window = tab.bounding_box(css(".game"))
  panels = tab.bounding_boxes(css(any_panel))
  panels.all(panel => contains(window, panel))
    and watched.all(it => contains(window, it) and not panels.any(panel => panel.overlaps(it)))
}

fn are_panels_readable(tab: BrowserTab) -> Bool {
  panels = tab.bounding_boxes(css(".hint p, .opinions, button"))
  panels.all(panel => panels.count(other => other.overlaps(panel)) == 1)
    and tab.bounding_boxes(css(".gauge")).count(it => it.width >= 40.0) == 9
    and not tab.overflows_horizontally(css(".hint p, .opinions, .pad, .pad button"))
}

test "on a phone, the first screen needs no scrolling, and the ox is there to be tapped" {
  set_time_limit(120s)
  (width, height) = each(layouts().phones)
  tab = open_blank_tab()
  tab.add_touch_screen()
  tab.resize(width, height)
  tab.visit("/")
  paper = tab.bounding_box(css(".welcome"))
  expect tab.bounding_boxes(css(".welcome :is(h1, li, button)")).all(it => contains(paper, it))

  tab.tap("Start the race")
  expect tab.bounding_boxes(css(".pad button")).size == 6
  expect are_in_sight(tab, tab.bounding_boxes(css(whole_ox)))
  tab.tap(css(".spot.at-tail"))
  wait(700ms)
  expect gauge(tab, ".for-tail") == 75
}

test "the ring and a dashing ox stay in sight until he lands, and no button moves" {
  set_time_limit(600s)
  cases: List<(Text, List<(Int, Int)>)> = [
    ("left", [(680, 600), (320, 568)]),
    ("right", [(800, 600), (768, 1_024), (568, 320), (320, 568)]),
    ("down", [(1_000, 520), (680, 520), (900, 750)]),
  ]
  (second_key, sizes) = each(cases)
  tab = start_race()
  buttons_at_start = sizes.map(((width, height)) => {
    tab.resize(width, height)
    tab.bounding_boxes(css("button"))
  })

  wait_for_the_leap(tab)
  tab.press("up")
  var spoiled = Set<(Int, Int)>(), tenths = 0
  while position(tab, ".ox").y + muzzle_length < shore_y {
    if tenths == 6 { tab.press(second_key) }
    for i, (width, height) in sizes {
      tab.resize(width, height)
      expect tab.bounding_boxes(css("button")) == buttons_at_start[i]
      expect tab.is_visible(css(".hint p")) and tab.count(css(".gauge")) == 9
      expect width == 320 or tab.is_visible("The ox wants to…")
      watched = tab.bounding_boxes(css(".landing, {whole_ox}"))
      if not are_in_sight(tab, watched) { spoiled.add((width, height)) }
    }

    expect tab.is_visible(css(".landing ellipse"))
    wait(100ms)
    tenths += 1
  }

  expect tenths > 20 and spoiled == Set()
}

test "in any window, a chase for the shore leaves the ring in sight and the panels as they were" {
  set_time_limit(600s)
  tab = start_race()
  tab.set_frame_rate(10)
  buttons_at_start = windows().map(((width, height)) => {
    tab.resize(width, height)
    tab.bounding_boxes(css("button"))
  })

  pick_one(tab)
  tab.press("down")
  wait(20s)
  wait_until(() => position(tab, ".ox").y > shore_y - 900.0)
  tab.press("e")
  wait_until(() => tab.is_visible("Leap now!"))
  expect tab.texts(css(".strongest .name")) == ["Chase peach"]
  ring = position(tab, ".landing")
  expect ring.y - position(tab, ".ox").y > 450.0

  var spoiled = List<(Int, Int)>()
  for i, (width, height) in windows() {
    tab.resize(width, height)
    expect tab.bounding_boxes(css("button")) == buttons_at_start[i]
    is_legible = are_panels_readable(tab) and not tab.overflows_horizontally(css(".opinions .name"))
    watched = tab.bounding_boxes(css(".landing, .dangling, {whole_ox}"))
    if not is_legible or not are_in_sight(tab, watched) { spoiled.push((width, height)) }
  }

  expect spoiled == []
  tab.press("space")
  wait(100ms)
  expect tab.count(css(".dangling")) == 0
  wait(700ms)
  expect position(tab, ".rat.is-cheering") == ring
}

test "in any window, neither marker hides the other when they're level" {
  set_time_limit(120s)
  tab = start_race()
  for (width, height) in windows() {
    tab.resize(width, height)
    markers = tab.bounding_boxes(css(".marker"))
    expect markers.size == 2 and not markers[0].overlaps(markers[1])
  }
}

test "in any window, the whole calendar stays on its paper" {
  set_time_limit(400s)
  tab = at_the_calendar()
  var spoiled = List<(Int, Int)>()
  for (width, height) in windows() {
    tab.resize(width, height)
    paper = tab.bounding_box(css(".scroll"))
    warning = tab.bounding_box(css(".birthday small", showing: "lunar New Year"))
    spills =
      tab.overflows_horizontally(css(".results, .results :is(.scroll, .stack, ol, .birthday)"))
    if spills or not contains(paper, warning) { spoiled.push((width, height)) }
  }

  expect spoiled == []
}
