import test_tabs { css, wait }
import ./reading { gauge, position, start_race }

with test_tabs

test "a key, the button and leaving the tab each hold the race until the player is back" {
  tab = start_race()
  wait(1s)
  match each(0..4) {
    0 => tab.press("escape")
    1 => tab.press("p")
    2 => tab.click("Pause")
    else => {
      tab.hide()
      tab.show()
    }
  }

  before = position(tab, ".ox")
  tab.press("up")
  wait(5s)
  expect position(tab, ".ox") == before
  tab.click("Swim on")
  wait(1s)
  expect 120.0 < position(tab, ".ox").y - before.y < 140.0
  expect gauge(tab, ".for-tail") == 100
}

test "the race stays paused if Escape is held a little too long" {
  tab = start_race()
  tab.key_down("escape")
  tab.key_repeat("escape")
  tab.key_up("escape")
  expect tab.is_visible("Swim on")
}

test "Space doesn't press the button that was last clicked" {
  tab = start_race()
  tab.click("Pause")
  expect tab.is_visible("Swim on")
  tab.press("escape")
  tab.press("space")
  expect not tab.is_visible("Swim on")
}

test "starting over leaves nothing of the old race" {
  tab = start_race()
  for _ in 0..4 {
    tab.press("down")
    wait(200ms)
  }

  expect tab.is_visible("Hmph.")
  tab.press("escape")
  tab.click("Start over")
  tab.click("Start the race")
  expect position(tab, ".ox").y == 0.0 and gauge(tab, ".for-horns") == 100
  expect not tab.is_visible("Hmph.")
}
