import test_tabs { BrowserTab, css, open_tab, wait }
import ./reading { position, rotation, start_race }

with test_tabs

test "the ox waits for the start, and then swims by himself" {
  tab = open_tab("/")
  wait(1s)
  expect position(tab, ".ox").y == 0.0
  tab.click("Start the race")
  wait(2s)
  expect 230.0 < position(tab, ".ox").y < 250.0
}

test "ten rivals line up, each with its own face" {
  tab = open_tab("/")
  expect tab.count(css(".rival")) == 10
  for name in "tiger rabbit dragon snake horse goat monkey rooster dog pig".split(' ') {
    expect tab.count(css(".rival.is-{name} .face.of-{name}")) == 1
  }
}

fn freshness(tab: BrowserTab, trick: Str) -> Text {
  style = tab.attribute(css(".for-{trick} .gauge > span"), "style") else panic("it has no width")
  style.replace("width:", "").replace(";", "").trim()
}

test "an arrow, a letter, a button and a touch all send the rat to tug the left ear" {
  tab = start_race()
  match each(0..4) {
    0 => tab.press("left")
    1 => tab.press("a")
    2 => tab.click("Left ear")
    else => tab.click(css(".spot.at-left_ear"))
  }

  wait(1s)
  expect position(tab, ".rat").x < position(tab, ".ox").x - 80.0
  expect position(tab, ".ox").x < -40.0 and rotation(tab, ".ox") == 28.0
  expect freshness(tab, "left_ear") == "75%" and freshness(tab, "right_ear") == "100%"
}

test "the ox's pupils move before he turns" {
  tab = start_race()
  tab.press("right")
  wait(450ms)
  expect position(tab, ".ox .pupils").x == 9.0 and rotation(tab, ".ox") == 0.0
  wait(550ms)
  expect position(tab, ".ox").x > 40.0 and rotation(tab, ".ox") == -28.0
}

test "a button shows its trick wearing out, and coming back after a rest" {
  tab = start_race()
  for left in ["75%", "50%", "25%"] {
    expect not tab.is_visible("rest it")
    tab.press("down")
    wait(200ms)
    expect freshness(tab, "horns") == left
  }

  wait(1s)
  expect tab.is_visible("rest it") and freshness(tab, "horns") == "25%"
  wait(8s)
  expect not tab.is_visible("rest it") and freshness(tab, "horns") == "100%"
}

test "a key that's held down counts once" {
  tab = start_race()
  tab.key_down("down")
  for _ in 0..4 {
    wait(200ms)
    tab.key_repeat("down")
  }

  expect freshness(tab, "horns") == "75%"
}

test "nothing that's pressed before the start is carried into the race" {
  tab = open_tab("/")
  tab.press("up")
  tab.click(css(".spot.at-left_ear"))
  tab.click("Start the race")
  wait(1s)
  expect position(tab, ".rat") == position(tab, ".ox")
}

test "the leap can't be wasted in the middle of the river" {
  tab = start_race()
  tab.press("space")
  wait(300ms)
  expect tab.is_disabled("Leap") and tab.count(css(".rat.is-perched")) == 1
}
