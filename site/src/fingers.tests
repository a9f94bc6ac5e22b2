import test_tabs { BrowserTab, css, wait }
import ./reading { gauge, start_race, wait_for_the_leap }

with test_tabs

fn race_on_a_phone() -> BrowserTab {
  tab = start_race(has_touch_screen: true)
  tab.resize(390, 844)
  tab
}

// This goes by the place on the screen, since a step can't be aimed at a disabled button.
fn put_finger_on(tab: BrowserTab, target: Str, finger: Int) {
  box = tab.bounding_box(target)
  tab.finger_down(css(".game"), box.x + 15.0, box.y + 15.0, finger: finger)
}

fn rest_on_the_water(tab: BrowserTab, finger: Int) {
  tab.finger_down(css(".scene"), 230.0, 380.0, finger: finger)
}

test "two thumbs that overlap each do their trick, once" {
  set_time_limit(120s)
  tab = race_on_a_phone()
  put_finger_on(tab, "Left ear", 1)
  wait(500ms)
  put_finger_on(tab, "Tail", 2)
  tab.finger_up(finger: 1)
  tab.finger_up(finger: 2)
  wait(900ms)
  expect gauge(tab, ".for-left_ear") == 75 and gauge(tab, ".for-tail") == 75
}

test "a finger that slides and stays, a tap, a click and Enter each press Tail once" {
  set_time_limit(120s)
  tab = race_on_a_phone()
  match each(0..4) {
    0 => {
      put_finger_on(tab, "Tail", 1)
      tab.finger_move("Tail", 35.0, 15.0)
      wait(1s)
      tab.finger_up()
    }
    1 => tab.tap("Tail")
    2 => tab.click("Tail")
    else => tab.press_in("Tail", "enter")
  }

  wait(700ms)
  expect gauge(tab, ".for-tail") == 75
}

test "a thumb that waits on Leap does nothing, and one that taps it while Horns is held leaps" {
  set_time_limit(240s)
  tab = race_on_a_phone()
  put_finger_on(tab, "Leap", 1)
  wait_for_the_leap(tab)
  tab.finger_up()
  wait(200ms)
  expect tab.count(css(".rat.is-perched")) == 1

  put_finger_on(tab, "Horns", 1)
  put_finger_on(tab, "Leap", 2)
  tab.finger_up(finger: 2)
  wait(200ms)
  expect tab.count(css(".rat.is-flying")) == 1
}

test "Pause holds the race with a thumb on the water, and after both have lifted" {
  set_time_limit(120s)
  tab = race_on_a_phone()
  rest_on_the_water(tab, 1)
  put_finger_on(tab, "Pause", 2)
  tab.finger_up(finger: 2)
  expect tab.is_visible("Swim on")
  tab.finger_up(finger: 1)
  wait(1s)
  expect tab.is_visible("Swim on")
}
