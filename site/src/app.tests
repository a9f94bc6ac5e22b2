import test_tabs { BrowserTab, css, open_tab, wait }
import ./helpers/playing {
  open_muted, start_race, wait_for_the_calendar, wait_for_the_leap, wait_until,
}
import ./helpers/reading { gauge, position, rotation }

with test_tabs

test "the ox waits for the start, and then swims by himself" {
  tab = open_muted()
  wait(1s)
  expect position(tab, ".ox").y == 0.0
  tab.click("Start the race")
  wait(2s)
  expect 230.0 < position(tab, ".ox").y < 250.0
}

test "ten rivals line up, each with its own face" {
  tab = open_tab("/")
  expect tab.count(css(".rival")) == 10
  for name in "tiger rabbit dragon snake horse goat monkey rooster dog pig".split(' ') {
    expect tab.count(css(".rival.is-{name} .face.of-{name}")) == 1
  }
}

fn freshness(tab: BrowserTab, trick: Str) -> Int { gauge(tab, ".for-{trick}") }

test "every arrow, letter, button and touch does its own trick, and no other" {
  set_time_limit(120s)
  controls = [
    ("left_ear", "left", "a", "Left ear"),
    ("right_ear", "right", "d", "Right ear"),
    ("horns", "down", "s", "Horns"),
    ("tail", "up", "w", "Tail"),
  ]
  (trick, arrow, letter, label) = each(controls)
  tab = start_race()
  match each(0..4) {
    0 => tab.press(arrow)
    1 => tab.press(letter)
    2 => tab.click(label)
    else => tab.click(css(".spot.at-{trick}"))
  }

  for pause in [600ms, 400ms] {
    wait(pause)
    for (other, _, _, _) in controls {
      expect freshness(tab, other) == if other == trick { 75 } else { 100 }
    }
  }

  if trick.ends_with("ear") {
    side = if trick == "left_ear" { -1.0 } else { 1.0 }
    (rat, ox) = (position(tab, ".rat"), position(tab, ".ox"))
    expect (rat.x - ox.x) * side > 80.0 and ox.x * side > 40.0
    expect rotation(tab, ".ox") == -28.0 * side
  }
}

test "a stall counts as only a tenth of a second" {
  tab = open_muted()
  tab.set_frame_rate(1)
  tab.click("Start the race")
  wait(5s)
  expect tab.texts(css(".clock")) == ["0.50 s"]
}

test "the ox's pupils move before he turns" {
  tab = start_race()
  tab.press("right")
  wait(450ms)
  expect position(tab, ".ox .pupils").x == 9.0 and rotation(tab, ".ox") == 0.0
  wait(550ms)
  expect position(tab, ".ox").x > 40.0 and rotation(tab, ".ox") == -28.0
}

test "a button shows its trick wearing out, and coming back after a rest" {
  tab = start_race()
  for left in [75, 50, 25] {
    expect not tab.is_visible("rest it")
    tab.press("down")
    wait(200ms)
    expect freshness(tab, "horns") == left
  }

  wait(1s)
  expect tab.is_visible("rest it") and freshness(tab, "horns") == 25
  wait(8s)
  expect not tab.is_visible("rest it") and freshness(tab, "horns") == 100
}

test "a key that's held down counts once" {
  tab = start_race()
  tab.key_down("down")
  for _ in 0..4 {
    wait(200ms)
    tab.key_repeat("down")
  }

  expect freshness(tab, "horns") == 75
}

test "nothing that's pressed before the start is carried into the race" {
  tab = open_muted()
  tab.press("up")
  tab.click(css(".spot.at-left_ear"))
  tab.click("Start the race")
  wait(1s)
  expect position(tab, ".rat") == position(tab, ".ox")
}

test "the first hint is to tickle his tail, and after three seconds it's to tug an ear" {
  tab = start_race()
  wait(2_900ms)
  expect tab.texts(css(".hint p")) == ["Tickle his tail to make him dash."]
  wait(200ms)
  expect tab.texts(css(".hint p")) == ["Tug an ear to steer onto the golden arrows."]
}

test "his fourth want is named for the rat's trick, until its pull has faded" {
  tab = start_race()
  wants = css(".opinions .name")
  expect tab.texts(wants) == ["Get across", "Eat reeds", "Avoid eddy", "Heed the rat"]
  tab.click("Horns")
  wait(2_900ms)
  expect tab.texts(wants)[3] == "Go straight"
  wait(300ms)
  expect tab.texts(wants)[3] == "Heed the rat"
}

test "the leap can't be wasted in the middle of the river" {
  tab = start_race()
  tab.press("space")
  wait(300ms)
  expect tab.is_disabled("Leap") and tab.count(css(".rat.is-perched")) == 1
}

test "the ox says so when he ignores a trick" {
  tab = start_race()
  for _ in 0..4 {
    expect not tab.is_visible("Hmph.")
    tab.press("down")
    wait(200ms)
  }

  expect tab.is_visible("Hmph.") and tab.is_visible("He's tired of that trick. Give it a rest.")
}

test "the urge that's marked has the longest bar, and is the one in his thought" {
  set_time_limit(120s)
  tab = start_race()
  var marked = Set<Text>()
  for step in 0..40 {
    if step % 16 == 0 { tab.press("up") }
    wait(500ms)
    marked.add(tab.texts(css(".strongest .name"))[0])

    // The bars are drawn a tick after he chose, in which two can each have moved by a point.
    for row in 1..=4 {
      expect gauge(tab, ".opinions li:nth-child({row})") <= gauge(tab, ".strongest") + 2
    }

    for urge in ["reeds", "eddy", "dash"] {
      expect tab.count(css(".thought.urge-{urge}")) == tab.count(css(".strongest.urge-{urge}"))
    }
  }

  expect marked.has("Dash") and marked.has("Get across") and marked.has("Eat reeds")
}

test "a wave sweeps off a rat who ignores the warning, and spares one who heeds it" {
  set_time_limit(120s)
  heeds = each(false, true)
  warning = "Wave! Keep to the horns until it has passed."
  tab = start_race()
  tab.press("up")
  wait_until(() => tab.is_visible(warning))
  if heeds { tab.press("down") }
  wait_until(() => not tab.is_visible(warning))
  tab.press("up")
  wait(1s)
  expect tab.is_visible("Swept off! Hang on to his tail…") == not heeds
  expect tab.count(css(".rat.is-clinging")) == if heeds { 0 } else { 1 }
}

test "the first screen has the sound's button, the race has Pause too, and the calendar has neither" {
  set_time_limit(120s)
  tab = open_muted()
  expect tab.is_visible("Unmute") and not tab.is_visible("Pause")
  tab.click("Start the race")
  expect tab.is_visible("Unmute") and tab.is_visible("Pause")
  wait_for_the_leap(tab)
  wait_for_the_calendar(tab)
  expect not tab.is_visible("Unmute") and not tab.is_visible("Mute") and not tab.is_visible("Pause")
}

test "the sound stays off after a reload" {
  tab = open_tab("/")
  tab.click("Mute")
  tab.reload()
  tab.click("Unmute")
  expect tab.is_visible("Mute")
}

test "the race goes on as usual with the sound on" {
  set_time_limit(120s)
  tab = start_race()
  tab.click("Unmute")
  tab.press("up")
  wait(1s)
  expect freshness(tab, "tail") == 75 and tab.texts(css(".strongest .name")) == ["Dash"]
}

test "reeds and waves are drawn where they take effect" {
  set_time_limit(120s)
  tab = start_race()
  wait_until(() => tab.count(css(".ox .chewing")) == 1)
  mouth = position(tab, ".ox").toward(position(tab, ".spot.at-tail"), -0.4)
  features = List.filled_by(tab.count(css(".feature")), i => ".feature:nth-of-type({i + 1})")
  nearest = features.min_by(it => position(tab, it).distance_to(mouth)) else panic("none is drawn")
  expect tab.count(css("{nearest}.is-reeds .stalk")) == 7
  expect position(tab, nearest).distance_to(mouth) < 90.0

  // A wave and the ox can pass each other by almost 90 between two looks.
  tab.press("up")
  wait_until(() => tab.count(css(".rat.is-clinging")) == 1)
  expect (position(tab, ".wave").y - position(tab, ".spot.at-tail").y).abs() < 90.0
}

test "random clicks and reloads break nothing" {
  set_time_limit(120s)
  tab = open_muted()
  tab.run_random_steps(40)
  expect tab.count(css(".rat")) == 1
}
