import test_tabs { BrowserTab, css, wait }
import ./helpers/playing { open_muted, pick_one, start_race, wait_for_the_calendar, wait_until }
import ./helpers/reading { carried, floating, gauge, position }
import ./rules/point { Point }

with test_tabs

test "a peach that he picks leaves the river, and is seen in his paws" {
  set_time_limit(120s)
  tab = start_race()
  for count in 1..=2 {
    pick_one(tab)
    expect carried(tab) == count

    // The other of the pair is still there.
    level = floating(tab).filter(it => (it.y - position(tab, ".rat").y).abs() < 150.0)
    expect level.size == 1 and level[0].distance_to(position(tab, ".rat")) > 300.0
  }
}

// Waits on an ear, where the next wave will catch him.
fn get_swept(tab: BrowserTab) {
  if position(tab, ".rat") == position(tab, ".ox") { tab.press("left") }
  wait_until(() => tab.count(css(".rat.is-clinging")) == 1)
}

test "the peaches that a wave takes are seen to go, for a second or more" {
  set_time_limit(120s)
  tab = start_race()
  pick_one(tab)
  pick_one(tab)
  expect tab.count(css(".washed-away")) == 0
  get_swept(tab)
  expect carried(tab) == 0
  var gap = 0.0
  for _ in 0..3 {
    expect tab.count(css(".washed-away")) == 2
    at = position(tab, ".washed-away + .washed-away")
    expect at.distance_to(position(tab, ".rat")) > gap
    gap = at.distance_to(position(tab, ".rat"))

    // The camera shows at least 310 to each side of his crown, and 350 above it.
    expect (at.x - position(tab, ".ox").x).abs() < 310.0 and position(tab, ".ox").y - at.y < 330.0
    wait(500ms)
  }

  expect tab.count(css(".washed-away")) == 0
}

fn on_button(tab: BrowserTab) -> List<Text> { tab.texts(css(".for-peach .count")) }

test "with empty paws the button shows 0 and is disabled, and E doesn't interrupt a run" {
  tab = start_race()
  expect on_button(tab) == ["0"] and tab.is_disabled("Peach")
  tab.press("up")
  wait(200ms)
  expect tab.count(css(".rat.is-running")) == 1
  tab.press("e")
  wait(800ms)
  expect gauge(tab, ".for-tail") == 75 and gauge(tab, ".for-peach") == 100
}

test "E or the button dangles a peach, which shows in his eyes, his thought and his wants" {
  set_time_limit(120s)
  tab = start_race()
  pick_one(tab)
  pick_one(tab)
  expect on_button(tab) == ["2"] and tab.count(css(".thought .fruit")) == 0
  if each(true, false) { tab.press("e") } else { tab.click("Peach") }
  wait(300ms)
  expect on_button(tab) == ["1"] and carried(tab) == 1 and gauge(tab, ".for-peach") == 75
  expect tab.texts(css(".strongest .name")) == ["Chase peach"] and gauge(tab, ".strongest") == 100
  expect tab.count(css(".thought.urge-chase .fruit")) == 1 and tab.count(css(".dangling")) == 1
  expect tab.attribute(css(".ox .pupils circle:first-child"), "stroke") == "#ff7088"

  wait(1s)
  tab.press("e")
  tab.click("Horns")
  tab.click(css(".spot.at-horns"))
  horns = gauge(tab, ".for-horns")
  wait(200ms)
  expect gauge(tab, ".for-peach") == 75 and gauge(tab, ".for-horns") >= horns
  expect on_button(tab) == ["1"] and gauge(tab, ".urge-chase") == 100

  wait(1_750ms)
  expect gauge(tab, ".for-peach") == 90 and not tab.is_visible("Chase peach")
  expect tab.count(css(".dangling")) == 0
  tab.press("e")
  wait(100ms)
  expect gauge(tab, ".for-peach") == 65 and gauge(tab, ".urge-chase") == 90
  expect on_button(tab) == ["0"] and tab.is_disabled("Peach")
}

test "the peach hangs before his nose, and the keys still work once its button is disabled" {
  set_time_limit(240s)
  tab = start_race()
  tab.set_frame_rate(10)
  pick_one(tab)
  tab.click("Peach")
  wait(1s)
  (peach, ox) = (tab.bounding_box(css(".dangling .fruit")), tab.bounding_box(css(".ox")))
  expect peach.y + peach.height / 2.0 > ox.y + ox.height and tab.is_disabled("Peach")
  expect ox.x < peach.x and peach.x + peach.width < ox.x + ox.width

  tab.press("up")
  wait(100ms)
  expect tab.count(css(".dangling")) == 0
  wait(500ms)
  expect gauge(tab, ".for-tail") == 75
}

test "the calendar's page gives the tally, and the next race starts afresh" {
  set_time_limit(400s)
  tab = start_race()
  tab.set_frame_rate(10)
  pick_one(tab)
  get_swept(tab)
  for _ in 0..3 {
    pick_one(tab)
    tab.press("e")
    wait(300ms)

    // Leaving the horns feeds the ox before he has raced past the next pair.
    tab.press("up")
    wait(100ms)
  }

  pick_one(tab)
  tab.press("down")
  wait_for_the_calendar(tab)
  expect tab.texts(css(".tally")) == ["Peaches: 3 fed, 1 washed away, 1 kept, 11 missed"]
  expect carried(tab) == 1

  tab.click("Race again")
  expect carried(tab) == 0 and on_button(tab) == ["0"]
  wait(60s)
  wait_for_the_calendar(tab)
  expect tab.texts(css(".tally")) == ["Peaches: 0 fed, 0 washed away, 0 kept, 16 missed"]
}

test "the welcome page explains peaches, and hints teach picking and then dangling" {
  set_time_limit(120s)
  tab = open_muted()
  expect tab.has_text(css(".welcome"), "Pick peaches from an ear. You can carry two. Press E")
  tab.click("Start the race")
  wait_until(() => tab.is_visible("Stand on an ear to pick a peach as it passes."))
  pick_one(tab)
  tab.press("down")
  wait_until(() => tab.is_visible("Press Peach to dangle one before his nose."))
}

test "sixteen peaches float by in pairs, and stay where they are if nobody picks them" {
  set_time_limit(120s)
  tab = start_race()
  tab.set_frame_rate(10)
  var seen = List<Point>()
  wait_until(() => {
    for at in floating(tab) {
      if not seen.has(at) { seen.push(at) }
    }

    not tab.is_disabled("Leap")
  })

  expect seen.size == 16
  for pair in seen.chunks(2) { expect (pair[0].distance_to(pair[1]) - 520.0).abs() < 0.2 }
}
