import test_tabs { open_tab, wait }
import ./reading { position }

with test_tabs

test "the ox waits for the start, and then swims by himself" {
  tab = open_tab("/")
  wait(1s)
  expect position(tab, ".ox").y == 0.0
  tab.click("Start the race")
  wait(2s)
  expect 230.0 < position(tab, ".ox").y < 250.0
}
