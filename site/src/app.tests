import test_tabs { css, open_tab, wait }
import ./reading { position }

with test_tabs

test "the ox waits for the start, and then swims by himself" {
  tab = open_tab("/")
  wait(1s)
  expect position(tab, ".ox").y == 0.0
  tab.click("Start the race")
  wait(2s)
  expect 230.0 < position(tab, ".ox").y < 250.0
}

test "ten rivals line up, each with its own face" {
  tab = open_tab("/")
  expect tab.count(css(".rival")) == 10
  for name in "tiger rabbit dragon snake horse goat monkey rooster dog pig".split(' ') {
    expect tab.count(css(".rival.is-{name} .face.of-{name}")) == 1
  }
}
