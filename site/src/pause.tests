import test_tabs { css, wait }
import ./helpers/playing { start_race }
import ./helpers/reading { gauge, position }

with test_tabs

test "a key, the button and leaving the tab each hold the race until the player is back" {
  tab = start_race()
  wait(1s)
  match each(0..4) {
    0 => tab.press("escape")
    1 => tab.press("p")
    2 => tab.click("Pause")
    else => {
      tab.hide()
      tab.show()
    }
  }

  before = position(tab, ".ox")
  tab.press("up")
  wait(5s)
  expect position(tab, ".ox") == before
  tab.click("Swim on")
  wait(1s)
  expect 120.0 < position(tab, ".ox").y - before.y < 140.0
  expect gauge(tab, ".for-tail") == 100
}

test "the race stays paused if Escape is held a little too long" {
  tab = start_race()
  tab.key_down("escape")
  tab.key_repeat("escape")
  tab.key_up("escape")
  expect tab.is_visible("Swim on")
}

// Whether the first screen and the pause are shown, after a key is held with the focus on `button`.
fn shown_after_holding(key: Str, repeats: Int, button: Str) -> List<Bool> {
  tab = start_race()
  if button is "Swim on" | "Start over" { tab.click("Pause") }
  tab.focus(button)
  tab.key_down(key)
  for _ in 0..repeats { tab.key_repeat(key) }
  tab.key_up(key)
  shown = ["Start the race", "Swim on"].map(label => tab.is_visible(label))

  // The next tab has to find a Mute button.
  tab.store(:local, "sound", none)
  tab.close()
  shown
}

test "a held key does just what one press does, in the race and in the pause" {
  set_time_limit(120s)
  key = each("escape", "p", "enter", "space")
  button = each("Tail", "Pause", "Swim on", "Start over")
  expect shown_after_holding(key, each(1, 2), button) == shown_after_holding(key, 0, button)
}

test "Space doesn't press the button that was last clicked" {
  tab = start_race()
  tab.click("Pause")
  expect tab.is_visible("Swim on")
  tab.press("escape")
  tab.press("space")
  expect not tab.is_visible("Swim on")
}

test "starting over leaves nothing of the old race" {
  tab = start_race()
  for _ in 0..4 {
    tab.press("down")
    wait(200ms)
  }

  expect tab.is_visible("Hmph.")
  tab.press("escape")
  tab.click("Start over")
  tab.click("Start the race")
  expect position(tab, ".ox").y == 0.0 and gauge(tab, ".for-horns") == 100
  expect not tab.is_visible("Hmph.")
}
