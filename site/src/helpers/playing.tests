// Helpers for page tests, which start a race and play it up to some moment.
import test_tabs { BrowserTab, css, open_blank_tab, wait }
import ./reading { carried, floating, position }

// Sound would move a test to Chromium, where a whole race takes a minute.
pub fn open_muted(has_touch_screen: Bool = false) -> BrowserTab {
  tab = open_blank_tab()
  if has_touch_screen { tab.add_touch_screen() }
  tab.visit("/")
  tab.set_frame_rate(20)
  tab.click("Mute")
  tab
}

pub fn start_race(has_touch_screen: Bool = false) -> BrowserTab {
  tab = open_muted(has_touch_screen: has_touch_screen)
  tab.click("Start the race")
  tab
}

pub fn near_the_shore() -> BrowserTab {
  tab = start_race()
  wait_for_the_leap(tab)
  tab
}

// The end of a Dawn race in which nothing was pressed.
pub fn at_the_calendar() -> BrowserTab {
  tab = near_the_shore()
  wait_for_the_calendar(tab)
  tab
}

pub fn wait_for_the_calendar(tab: BrowserTab) { wait_until(() => tab.is_visible("Race again")) }

pub fn wait_for_the_leap(tab: BrowserTab) {
  tab.set_frame_rate(10)
  wait(50s)
  wait_until(() => not tab.is_disabled("Leap"))
}

// This looks five times a second, which is far cheaper than `becomes_true` over a whole race.
pub fn wait_until(condition: fn() -> Bool) {
  for _ in 0..600 {
    if condition() { return }
    wait(200ms)
  }

  panic("it didn't happen within two minutes")
}

// Steers for the next peach as a player would, and waits on the ear that's nearer to it.
pub fn pick_one(tab: BrowserTab) {
  had = carried(tab)
  wait_until(() => {
    if carried(tab) > had { return true }
    if key_toward_peach(tab) is some(key) { tab.press(key) }
    false
  })
}

fn key_toward_peach(tab: BrowserTab) -> Text? {
  (ox, rat) = (position(tab, ".ox"), position(tab, ".rat"))
  if tab.count(css(".rat.is-running")) == 1 { return none }
  if tab.is_visible("Wave! Keep to the horns until it has passed.") {
    return if rat == ox { none } else { "down" }
  }

  ahead = floating(tab).filter(it => 0.0 < it.y - ox.y < 450.0)
  offset = (try ahead.min_by(it => it.distance_to(ox))).x - ox.x
  is_on_that_ear = (rat.x - ox.x) * offset.sign() > 60.0
  is_off_course = offset.abs() > 170.0 and tab.count(css(".strongest.urge-veer")) == 0
  if is_on_that_ear and not is_off_course { return none }
  if offset < 0.0 { "left" } else { "right" }
}
