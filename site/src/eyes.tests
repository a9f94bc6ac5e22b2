import test_tabs { BrowserTab, css, wait }
import ./helpers/playing { start_race }
import ./helpers/reading { position, rotation }

with test_tabs

// What a player can see of his mind in one frame.
data Look { urge: Text, pupils_x: F64 }

fn read_look(tab: BrowserTab) -> Look {
  Look { urge: tab.texts(css(".strongest .name"))[0], pupils_x: position(tab, ".ox .pupils").x }
}

// The rotation that he'll end up with, if he goes where he's looking.
fn Look.promised(self) -> Int {
  if @pupils_x <= -9.0 { 28 } else if @pupils_x >= 9.0 { -28 } else { 0 }
}

test "his pupils show every turn for 0.35 s before it, whether it's for reeds, an eddy or an ear" {
  set_time_limit(240s)
  tab = start_race()
  var looks = List<Look>(), angle = 0.0, irises = Map<Text, Text?>()

  // The river has to offer all of these. If a change to it hides one, tug at other times.
  var unseen: List<(Text, Int)> = [
    ("Eat reeds", 28),
    ("Eat reeds", -28),
    ("Avoid eddy", 28),
    ("Avoid eddy", -28),
    ("Veer left", 28),
    ("Veer right", -28),
    ("Get across", 0),
  ]

  // There are twenty frames in a second, so a glance is seven.
  for frame in 0..1_200 {
    if unseen.is_empty() { break }
    if frame % 160 == 0 { tab.press("left") } else if frame % 160 == 80 { tab.press("right") }
    look = read_look(tab)
    looks.push(look)
    wait(50ms)
    before = replace(edit angle, rotation(tab, ".ox"))
    if angle == before { continue }

    expect looks.size >= 7 and looks[looks.size - 7..].all(earlier => earlier == look)
    expect (F64(look.promised()) - angle).abs() < (F64(look.promised()) - before).abs()
    unseen.retain(turn => turn != (look.urge, look.promised()))
    if not irises.has(look.urge) {
      irises[look.urge] = tab.attribute(css(".ox .pupils circle:first-child"), "stroke")
    }
  }

  expect unseen == []

  // Each of his three opinions has a color, and the rat's tugs have a fourth.
  expect Set.of(irises.values()).size == 4
}

// The other tests read the attribute, which a style could override.
test "his pupils move on the screen while his head is still" {
  set_time_limit(120s)
  (key, shift) = each(("left", -1.0), ("right", 1.0))
  tab = start_race()
  before = tab.bounding_box(css(".ox .pupils"))
  tab.press(key)
  wait(450ms)
  expect rotation(tab, ".ox") == 0.0 and tab.is_visible(css(".ox .pupils"))
  expect (tab.bounding_box(css(".ox .pupils")).x - before.x) * shift > 5.0
}

test "his thought bubble has the picture of the urge that he's looking at" {
  set_time_limit(240s)

  // How the outline of each picture begins: wheat, a spiral, three arrows and two chevrons.
  outlines = Map.of(
    [
      ("Eat reeds", "M2 22 16 8"), ("Avoid eddy", "M14 11a2 2"), ("Veer left", "M17 7 7 17"),
      ("Veer right", "M7 7l10 10"), ("Go straight", "M12 5v14M19 12"), ("Dash", "M7 6l5 5"),
    ],
    pair => pair,
  )
  tab = start_race()
  var seen = Set<Text>()
  for step in 0..240 {
    if seen.size == outlines.size { break }
    if step % 12 == 0 { tab.press(["left", "down", "right", "up"][step / 12 % 4]) }
    wait(250ms)
    urge = read_look(tab).urge
    if outlines.get(urge) is some(start) {
      expect tab.attribute(css(".thought .picture > :first-child"), "d")?.starts_with(start) == true
      seen.add(urge)
    } else {
      expect tab.count(css(".thought")) == 0
    }
  }

  expect seen.size == outlines.size
}
