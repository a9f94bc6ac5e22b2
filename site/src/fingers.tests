import random
import test_tabs { BoundingBox, BrowserTab, css, wait }
import ./helpers/playing { start_race, wait_for_the_calendar, wait_for_the_leap }
import ./helpers/reading { gauge }

with test_tabs

fn race_on_a_phone() -> BrowserTab {
  tab = start_race(has_touch_screen: true)
  tab.resize(390, 844)
  tab
}

// This goes by the place on the screen, since a step can't be aimed at a disabled button.
fn put_finger_on(tab: BrowserTab, target: Str, finger: Int) {
  box = tab.bounding_box(target)
  tab.finger_down(css(".game"), box.x + 15.0, box.y + 15.0, finger: finger)
}

fn rest_on_the_water(tab: BrowserTab, finger: Int) {
  tab.finger_down(css(".scene"), -230.0, 60.0 * F64(finger + 1), finger: finger)
}

test "two thumbs that overlap each do their trick, once" {
  set_time_limit(120s)
  tab = race_on_a_phone()
  put_finger_on(tab, "Left ear", 1)
  wait(500ms)
  put_finger_on(tab, "Tail", 2)
  tab.finger_up(finger: 1)
  tab.finger_up(finger: 2)
  wait(900ms)
  expect gauge(tab, ".for-left_ear") == 75 and gauge(tab, ".for-tail") == 75
}

test "a finger that slides and stays, a tap, a click and Enter each press Tail once" {
  set_time_limit(120s)
  tab = race_on_a_phone()
  match each(0..4) {
    0 => {
      put_finger_on(tab, "Tail", 1)
      tab.finger_move("Tail", 35.0, 15.0)
      wait(1s)
      tab.finger_up()
    }
    1 => tab.tap("Tail")
    2 => tab.click("Tail")
    else => tab.press_in("Tail", "enter")
  }

  wait(700ms)
  expect gauge(tab, ".for-tail") == 75
}

test "a thumb that waits on Leap does nothing, and one that taps it while Horns is held leaps" {
  set_time_limit(400s)
  tab = race_on_a_phone()
  put_finger_on(tab, "Leap", 1)
  wait_for_the_leap(tab)
  tab.finger_up()
  wait(200ms)
  expect tab.count(css(".rat.is-perched")) == 1

  put_finger_on(tab, "Horns", 1)
  put_finger_on(tab, "Leap", 2)
  tab.finger_up(finger: 2)
  wait(200ms)
  expect tab.count(css(".rat.is-flying")) == 1
}

test "a finger pauses the race as it lands on Pause, and doesn't resume it as it lifts" {
  set_time_limit(120s)
  tab = race_on_a_phone()
  wait(1s)
  put_finger_on(tab, "Pause", 1)
  expect tab.is_visible("Swim on") and tab.texts(css(".clock")) == ["1.00 s"]
  wait(1s)
  tab.finger_up()
  wait(400ms)
  expect tab.is_visible("Swim on") and tab.texts(css(".clock")) == ["1.00 s"]
}

test "Pause holds the race with a thumb on the water, and after both have lifted" {
  set_time_limit(120s)
  tab = race_on_a_phone()
  rest_on_the_water(tab, 1)
  put_finger_on(tab, "Pause", 2)
  tab.finger_up(finger: 2)
  expect tab.is_visible("Swim on")
  tab.finger_up(finger: 1)
  wait(1s)
  expect tab.is_visible("Swim on")
}

// What a finger can land on early in a race. Peach and Leap are still disabled, and the standings
// let a touch through to the water.
table Target | selector: Str {
  left_ear   | ".for-left_ear"
  right_ear  | ".for-right_ear"
  horns      | ".for-horns"
  tail       | ".for-tail"
  peach      | ".for-peach"
  leap       | ".leap"
  mute       | ".corner button:last-child"
  opinions   | ".opinions"
  water      | ".standings p"
}

// The buttons that answer a step: a trick's by its gauge falling, and Mute by its name changing.
fn answers_to(tab: BrowserTab, step: fn()) -> List<Target> {
  tricks = [Target.left_ear, :right_ear, :horns, :tail, :peach]
  (before, was_muted) = (tricks.map(it => gauge(tab, it.selector)), tab.is_visible("Unmute"))
  step()
  wait(750ms)
  var answers = tricks.filter(it => gauge(tab, it.selector) < before[Int(it)])
  if tab.is_visible("Unmute") != was_muted { answers.push(:mute) }
  answers
}

test "a button answers a finger as it lands, and nothing else that any of three fingers does" {
  set_time_limit(400s)
  tab = race_on_a_phone()
  var rng = random.new(each(0..8)), fingers = Map<Int, BoundingBox>()

  // That's over before the first wave.
  for _ in 0..10 {
    finger = 1 + rng.below(3)
    if fingers.get(finger) is not some(box) {
      target = Target.all[rng.below(Target.all.size)]
      expected = [target].filter(it => it is not :peach | :leap | :opinions | :water)
      expect answers_to(tab, () => put_finger_on(tab, css(target.selector), finger)) == expected
      fingers[finger] = tab.bounding_box(css(target.selector))
    } else if rng.chance(0.5) {
      (x, y) = (box.x + 60.0 * rng.float(), box.y + 50.0 * rng.float())
      expect answers_to(tab, () => tab.finger_move(css(".game"), x, y, finger: finger)) == []
    } else {
      expect answers_to(tab, () => tab.finger_up(finger: finger)) == []
      _ = fingers.swap_remove(finger)
    }
  }
}

// Each button that's neither a trick's nor Leap, and then something that shows it has been pressed.
const tour = [
  (".choice.at-dusk", ".game.at-dusk"),
  ("[aria-label=Unmute]", "[aria-label=Mute]"),
  ("[aria-label=Mute]", "[aria-label=Unmute]"),
  (".welcome .primary", ".dashboard"),
  ("[aria-label=Pause]", ".game.paused"),
  ("dialog .primary", ".game:not(.paused) .dashboard"),
  ("[aria-label=Pause]", ".game.paused"),
  ("dialog button:not(.primary)", ".welcome"),
]

fn tap_with(tab: BrowserTab, selector: Str, finger: Int) {
  tab.finger_down(css(selector), 15.0, 15.0, finger: finger)
  tab.finger_up(finger: finger)
}

test "every other button takes one press from a tap, however many fingers rest on the screen" {
  set_time_limit(240s)
  tab = race_on_a_phone()
  tab.reload()
  resting = each(0..3)
  for finger in 1..=resting { rest_on_the_water(tab, finger) }
  for (button, sign) in tour {
    expect not tab.is_visible(css(sign))
    tap_with(tab, button, resting + 1)
    wait(400ms)
    expect tab.is_visible(css(sign))
  }
}

test "the calendar's buttons take a tap while a thumb still rests where it did in the race" {
  set_time_limit(400s)
  (button, sign) = each((".primary", ".dashboard"), ("button:not(.primary)", ".welcome"))
  tab = race_on_a_phone()
  tab.resize(1_024, 768)
  rest_on_the_water(tab, 1)
  wait_for_the_leap(tab)
  wait_for_the_calendar(tab)
  tap_with(tab, ".results {button}", 2)
  expect tab.is_visible(css(sign))
}

test "a finger that slides off a button, or has one come up under it, doesn't press it" {
  set_time_limit(120s)
  tab = race_on_a_phone()
  rest_on_the_water(tab, 1)
  tab.press("p")
  tab.finger_down("Start over", 15.0, 15.0, finger: 2)
  tab.finger_move("Start over", 15.0, -100.0, finger: 2)
  tab.finger_up(finger: 2)
  expect tab.is_visible("Swim on")

  tab.click("Start over")
  start = tab.bounding_box("Start the race")
  tab.click("Start the race")
  tab.finger_down(css(".game"), start.x + start.width / 2.0, start.y + 15.0, finger: 2)
  tab.press("p")
  tab.click("Start over")
  tab.finger_up(finger: 2)
  expect tab.is_visible("Start the race")
}

test "after a finger, Mute takes one press from the mouse, Enter or a screen reader's bare click" {
  set_time_limit(120s)
  tab = race_on_a_phone()
  tab.tap("Unmute")
  match each(0..3) {
    0 => tab.click("Mute")
    1 => tab.press_in("Mute", "enter")
    else => tab.fire_event("Mute", "click")
  }

  expect tab.is_visible("Unmute")
}

test "a click or a tap outside the pause's dialog only resumes the race, even on Mute or Pause" {
  set_time_limit(120s)
  tab = race_on_a_phone()
  box = tab.bounding_box(each("Unmute", "Pause"))
  tab.tap("Pause")
  dialog = tab.bounding_box(css("dialog"))
  (x, y) = (box.x - dialog.x + 15.0, box.y - dialog.y + 15.0)
  if each(true, false) {
    tab.finger_down(css("dialog"), x, y)
    tab.finger_up()
  } else {
    tab.point_at(css("dialog"), x, y)
    tab.pointer_down()
    tab.pointer_up()
  }

  wait(400ms)
  expect not tab.is_visible("Swim on") and tab.is_visible("Unmute")
}
