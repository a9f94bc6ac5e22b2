import test_tabs { BrowserTab, css, wait }
import ./helpers/playing { open_muted, pick_one, wait_for_the_calendar, wait_until }
import ./helpers/reading { position, rotation }
import ./rules/river { Crossing, shore_y }

with test_tabs

// Which of these parts of his face are drawn.
fn face(tab: BrowserTab) -> Text {
  parts = ["pupils", "shut-eye", "cheek", "juice", "mouthful", "chewing"]
  parts.filter(part => tab.count(css(".ox .{part}")) > 0).join(" ")
}

const as_usual = "pupils"
const savouring = "shut-eye cheek juice chewing"
const savouring_before_a_turn = "pupils cheek juice chewing"
const eating_reeds = "pupils mouthful chewing"

// He has a peach, and is on the horns, where it dangles as soon as it's ordered.
fn ready_to_dangle(crossing: Crossing = :dawn) -> BrowserTab {
  tab = open_muted()
  tab.click(css(".choice.at-{crossing.name}"))
  tab.click("Start the race")
  pick_one(tab)
  tab.press("down")
  wait(300ms)
  tab
}

test "he savours a peach for the second after its three are up" {
  set_time_limit(120s)
  tab = ready_to_dangle()
  tab.press("e")
  wait(2_900ms)
  expect face(tab) == as_usual and tab.count(css(".dangling")) == 1
  expect tab.attribute(css(".ox .pupils circle:first-child"), "stroke") == "#ff7088"
  for (pause, expected) in [(200ms, savouring), (800ms, savouring), (200ms, as_usual)] {
    wait(pause)
    expect face(tab) == expected
  }
}

test "his pupils still show a turn for 0.35 s before it, though he's savouring" {
  set_time_limit(120s)
  (key, pupils_x) = each(("left", -9.0), ("right", 9.0))
  tab = ready_to_dangle()
  tab.press("e")
  wait(1_500ms)
  tab.press(key)
  wait(100ms)
  expect face(tab) == savouring
  wait(100ms)
  for _ in 0..7 {
    expect face(tab) == savouring_before_a_turn and position(tab, ".ox .pupils").x == pupils_x
    expect rotation(tab, ".ox") == 0.0
    wait(50ms)
  }

  expect rotation(tab, ".ox") * pupils_x < 0.0
}

test "a pause holds his savouring" {
  set_time_limit(120s)
  tab = ready_to_dangle()
  tab.press("e")
  wait(3_400ms)
  tab.press("escape")
  wait(5s)
  expect face(tab) == savouring
  tab.click("Swim on")
  wait(500ms)
  expect face(tab) == savouring
  wait(200ms)
  expect face(tab) == as_usual
}

test "starting over ends it, and an ox who's never fed chews only green reeds" {
  set_time_limit(240s)
  tab = ready_to_dangle()
  tab.press("e")
  wait(3_200ms)
  tab.press("escape")
  expect face(tab) == savouring
  tab.click("Start over")
  expect face(tab) == as_usual
  tab.click("Start the race")
  tab.set_frame_rate(10)
  var seen = Set<Text>()
  wait_until(() => {
    seen.add(face(tab))
    tab.is_visible("Race again")
  })

  expect seen.size == 2 and seen.has(as_usual) and seen.has(eating_reeds)
}

// He keeps one peach on the horns until the ox is this near the shore, and then dangles it. At
// Night, all the rivals are ashore by then.
fn dangle_near_the_shore(distance: F64) -> BrowserTab {
  tab = ready_to_dangle(crossing: :night)
  tab.set_frame_rate(10)
  wait_until(() => position(tab, ".ox").y > shore_y - distance)
  tab.press("e")
  tab
}

test "he savours as the rat takes off, who lands where the ring showed" {
  set_time_limit(240s)
  tab = dangle_near_the_shore(600.0)
  wait(1s)
  ring = position(tab, ".landing")
  expect face(tab) == as_usual
  tab.press("space")
  wait(100ms)
  expect face(tab) == savouring and tab.count(css(".rat.is-flying")) == 1
  wait(700ms)
  expect position(tab, ".rat.is-cheering") == ring
}

test "he savours on the sand, and has finished on the calendar's page, even if the rat is last" {
  set_time_limit(240s)
  tab = dangle_near_the_shore(400.0)
  wait(200ms)
  wait_until(() => tab.count(css(".dangling")) == 0)
  expect position(tab, ".ox").y + 90.0 >= shore_y and face(tab) == savouring
  wait_for_the_calendar(tab)
  expect tab.texts(css("h1")) == ["The Rat comes 12th"]
  expect face(tab) == as_usual and tab.count(css(".shut-eye, .cheek, .juice, .chewing")) == 0
  expect tab.count(css(".wheel .of-ox .pupils")) == 1 and tab.count(css("li .of-ox .pupils")) == 1
  expect tab.texts(css(".tally")) == ["Peaches: 1 fed, 0 washed away, 0 kept, 15 missed"]
}
