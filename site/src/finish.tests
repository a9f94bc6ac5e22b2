import test_tabs { BrowserTab, css, wait }
import ./reading { percent, position, start_race, wait_until }
import ./rules/zodiac { Animal }
import ./words { ordinal }

with test_tabs

fn near_the_shore() -> BrowserTab {
  tab = start_race()
  tab.set_frame_rate(10)
  wait(50s)
  wait_until(() => not tab.is_disabled("Leap"))
  tab
}

test "the place, the clock and the map agree with the river" {
  tab = start_race()
  wait(3s)
  rat_y = position(tab, ".rat").y
  var ahead = 1  // The ox's mouth is ahead of his rider.
  for animal in Animal.all[2..] {
    y = position(tab, ".rival.is-{animal.name}").y
    expect (percent(tab, ".marker.of-{animal.name}") - y / 82.0).abs() < 0.1
    if y > rat_y { ahead += 1 }
  }

  expect tab.texts(css(".place")) == [ordinal(ahead)]
  expect tab.texts(css(".clock")) == ["3.00 s"]
}

test "a leap when the page says so lands on the sand, ahead of the ox" {
  set_time_limit(120s)
  tab = near_the_shore()
  expect tab.count(css(".landing")) == 1 and tab.count(css(".landing.dry")) == 0
  wait_until(() => tab.is_visible("Leap now!"))
  ring = position(tab, ".landing.dry")
  tab.press("space")
  wait(300ms)
  tab.press("space")
  expect tab.is_disabled("Leap")
  wait(500ms)
  expect position(tab, ".rat.is-cheering") == ring
  expect position(tab, ".ox").y + 90.0 < position(tab, ".far-bank").y
}

test "a leap that's too soon ends in the water" {
  set_time_limit(120s)
  tab = near_the_shore()
  tab.click("Leap")
  wait(1s)
  expect tab.is_visible("Too soon! He'll have to paddle.")
  expect position(tab, ".rat.is-paddling").y < position(tab, ".far-bank").y
}
