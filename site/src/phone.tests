import test_tabs { css, open_blank_tab, wait }
import ./helpers/reading { gauge }

with test_tabs

test "on a phone, held either way, every button is on the screen and clear of the ox" {
  set_time_limit(120s)
  (width, height) = each((360, 700), (740, 360), (320, 568), (568, 320))
  tab = open_blank_tab()
  tab.add_touch_screen()
  tab.resize(width, height)
  tab.visit("/")
  paper = tab.bounding_box(css(".welcome"))
  for box in tab.bounding_boxes(css(".welcome :is(h1, li, button)")) {
    expect box.y >= paper.y and box.y + box.height <= paper.y + paper.height
  }

  tab.tap("Start the race")
  expect tab.bounding_boxes(css(".pad button")).size == 6
  ox = tab.bounding_box(css(".ox"))
  for box in tab.bounding_boxes(css("button, .opinions")) {
    expect box.x >= 0.0 and box.x + box.width <= F64(width)
    expect box.y >= 0.0 and box.y + box.height <= F64(height)
    expect not box.overlaps(ox)
  }

  tab.tap(css(".spot.at-tail"))
  wait(700ms)
  expect gauge(tab, ".for-tail") == 75
}
