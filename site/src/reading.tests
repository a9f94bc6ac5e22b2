// Helpers for page tests, which start a race and read the drawing back.
import test_tabs { BrowserTab, css, open_blank_tab, wait }
import ./rules/point { Point }

// Sound would move a test to Chromium, where a whole race takes a minute.
pub fn open_muted(has_touch_screen: Bool = false) -> BrowserTab {
  tab = open_blank_tab()
  if has_touch_screen { tab.add_touch_screen() }
  tab.visit("/")
  tab.set_frame_rate(20)
  tab.click("Mute")
  tab
}

pub fn start_race(has_touch_screen: Bool = false) -> BrowserTab {
  tab = open_muted(has_touch_screen: has_touch_screen)
  tab.click("Start the race")
  tab
}

pub fn near_the_shore() -> BrowserTab {
  tab = start_race()
  wait_for_the_leap(tab)
  tab
}

pub fn wait_for_the_leap(tab: BrowserTab) {
  tab.set_frame_rate(10)
  wait(50s)
  wait_until(() => not tab.is_disabled("Leap"))
}

// This looks five times a second, which is far cheaper than `becomes_true` over a whole race.
pub fn wait_until(condition: fn() -> Bool) {
  for _ in 0..600 {
    if condition() { return }
    wait(200ms)
  }

  panic("it didn't happen within two minutes")
}

// The numbers in one part of an element's transform, such as its "translate(3 4)".
fn numbers_in(tab: BrowserTab, selector: Str, part: Str) -> List<F64> {
  transform = tab.attribute(css(selector), "transform") else panic("it has no transform")
  rest = transform.cut_text("{part}(").1 else panic("its transform has no such part")
  rest.cut(')').0.split(' ').list().map(word => word.to_float() else panic("that's no number"))
}

pub fn position(tab: BrowserTab, selector: Str) -> Point {
  numbers = numbers_in(tab, selector, "translate")
  Point { x: numbers[0], y: numbers[1] }
}

pub fn rotation(tab: BrowserTab, selector: Str) -> F64 { numbers_in(tab, selector, "rotate")[0] }

// The percentage that's an element's only style, as in "width: 75%".
pub fn percent(tab: BrowserTab, selector: Str) -> F64 {
  style = tab.attribute(css(selector), "style") else panic("it has no style")
  value = style.cut(':').1 else panic("its style is empty")
  value.cut('%').0.trim().to_float() else panic("that's no percentage")
}

pub fn gauge(tab: BrowserTab, selector: Str) -> Int {
  percent(tab, "{selector} .gauge > span").to_int() else panic("that's no whole number")
}
