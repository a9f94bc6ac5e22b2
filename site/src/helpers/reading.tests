// Helpers for page tests, which read back what's drawn.
import test_tabs { BrowserTab, css }
import ../rules/point { Point }

// The numbers in one part of an element's transform, such as its "translate(3 4)".
fn numbers_in(tab: BrowserTab, selector: Str, part: Str) -> List<F64> {
  transform = tab.attribute(css(selector), "transform") else panic("it has no transform")
  rest = transform.cut_text("{part}(").1 else panic("its transform has no such part")
  rest.cut(')').0.split(' ').list().map(word => word.to_float() else panic("that's no number"))
}

pub fn position(tab: BrowserTab, selector: Str) -> Point {
  numbers = numbers_in(tab, selector, "translate")
  Point { x: numbers[0], y: numbers[1] }
}

pub fn rotation(tab: BrowserTab, selector: Str) -> F64 { numbers_in(tab, selector, "rotate")[0] }

// The percentage that's an element's only style, as in "width: 75%".
pub fn percent(tab: BrowserTab, selector: Str) -> F64 {
  style = tab.attribute(css(selector), "style") else panic("it has no style")
  value = style.cut(':').1 else panic("its style is empty")
  value.cut('%').0.trim().to_float() else panic("that's no percentage")
}

pub fn gauge(tab: BrowserTab, selector: Str) -> Int {
  percent(tab, "{selector} .gauge > span").to_int() else panic("that's no whole number")
}

// The peaches that are afloat, and near enough to be drawn.
pub fn floating(tab: BrowserTab) -> List<Point> {
  count = tab.count(css(".peach.afloat"))
  List.filled_by(count, i => position(tab, ".peach.afloat:nth-child({i + 1})"))
}

pub fn carried(tab: BrowserTab) -> Int { tab.count(css(".rat .peach.carried")) }
