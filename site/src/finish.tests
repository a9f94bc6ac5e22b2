import test_tabs { BrowserTab, css, wait }
import ./helpers/playing {
  at_the_calendar, near_the_shore, open_muted, start_race, wait_for_the_calendar, wait_until,
}
import ./helpers/reading { gauge, percent, position }
import ./rules/zodiac { Animal }
import ./words { ordinal }

with test_tabs

test "the place, the clock and the map agree with the river" {
  tab = start_race()
  wait(3s)
  rat_y = position(tab, ".rat").y
  var ahead = 1  // The ox's mouth is ahead of his rider.
  var leader = Animal.tiger, leader_y = 0.0
  for animal in Animal.all[2..] {
    y = position(tab, ".rival.is-{animal.name}").y
    if y > leader_y { (leader, leader_y) = (animal, y) }
    if y > rat_y { ahead += 1 }
  }

  expect tab.count(css(".marker")) == 2
  expect (percent(tab, ".marker.of-rat") - rat_y / 82.0).abs() < 0.1
  expect (percent(tab, ".marker.of-{leader.name}") - leader_y / 82.0).abs() < 0.1
  expect tab.texts(css(".place")) == [ordinal(ahead)]
  expect tab.texts(css(".clock")) == ["3.00 s"]
}

test "a leap when the page says so lands on the sand, ahead of the ox" {
  set_time_limit(120s)
  tab = near_the_shore()
  expect tab.count(css(".landing")) == 1 and tab.count(css(".landing.dry")) == 0
  wait_until(() => tab.is_visible("Leap now!"))
  ring = position(tab, ".landing.dry")
  tab.press("space")
  wait(300ms)
  tab.press("space")
  expect tab.is_disabled("Leap")
  wait(500ms)
  expect position(tab, ".rat.is-cheering") == ring
  expect position(tab, ".ox").y + 90.0 < position(tab, ".far-bank").y

  // His clock has stopped, though the race goes on.
  his_time = tab.texts(css(".clock"))[0]
  wait(500ms)
  expect tab.texts(css(".clock"))[0] == his_time
}

test "Leap can be pressed once the leap opens, but it and the ring turn gold only at \"Leap now!\"" {
  set_time_limit(120s)
  tab = near_the_shore()
  gold = css(".leap.ready, .landing.dry")
  var looks = 0
  while not tab.is_visible("Leap now!") {
    expect tab.is_enabled("Leap") and tab.count(css(".landing")) == 1 and tab.count(gold) == 0
    wait(100ms)
    looks += 1
  }

  expect looks > 10 and tab.is_enabled("Leap") and tab.count(gold) == 2
}

test "a leap that's too soon ends in the water" {
  set_time_limit(120s)
  tab = near_the_shore()
  tab.click("Leap")
  wait(1s)
  expect tab.is_visible("Too soon! You'll have to paddle.")
  expect position(tab, ".rat.is-paddling").y < position(tab, ".far-bank").y
}

fn listed_seconds(tab: BrowserTab, row: Str) -> F64 {
  time = tab.texts(css(".results {row} .time"))[0]
  time.cut(' ').0.to_float() else panic("that's no time")
}

test "the stragglers keep their pace for 1.5 s after the rat lands, and then go eight times as fast" {
  set_time_limit(240s)
  tab = start_race()
  while tab.is_disabled("Leap") {
    if gauge(tab, ".for-tail") == 100 { tab.press("up") }
    wait(200ms)
  }

  tab.press("down")
  wait_until(() => tab.is_visible("Leap now!"))
  tab.press("space")
  while tab.count(css(".dashboard")) == 1 { wait(50ms) }

  // There are twenty frames in a second, and these are counted from the one in which he landed.
  var leader = List<F64>(), frames_with_all_ashore = 0
  while not tab.is_visible("Race again") {
    leader.push(percent(tab, ".marker:not(.of-rat)"))
    if tab.count(css(".rival .medal")) == 10 { frames_with_all_ashore += 1 }
    wait(50ms)
  }

  // How far the leading rival gets in eight frames. The progress line rounds each end to 0.1%.
  usual = (leader[16] - leader[0]) / 2.0
  expect usual > 0.5 and (leader[30] - leader[22] - usual).abs() <= 0.15
  expect (leader[32] - leader[31] - usual).abs() <= 0.15
  expect frames_with_all_ashore == 20

  lead = listed_seconds(tab, "li:last-child") - listed_seconds(tab, ".yours")
  expect lead > 20.0
  expect (F64(leader.size) / 20.0 - (1.5 + (lead - 1.5) / 8.0 + 1.0)).abs() <= 0.2
}

fn expect_wheel_to_show(tab: BrowserTab, names: [Text]) {
  expect tab.count(css(".wheel .seat")) == 12
  expect tab.count(css(".winner .of-{names[0].lower_ascii()}")) == 1
  for place, name in names {
    year = ".year.is-{name.lower_ascii()}"
    expect tab.count(css("{year} .face.of-{name.lower_ascii()}")) == 1
    expect tab.texts(css("{year} text")) == ["{2020 + place}", "{place + 1}"]
    seat = position(tab, "{year} .seat")
    expect seat.x.atan2(-seat.y).to_degrees().round().floor_mod(360.0) == F64(place * 30)
  }
}

test "the calendar has all twelve in the order they were seen to land, and then a new race starts" {
  set_time_limit(240s)
  tab = at_the_calendar()
  tab.press("space")

  names = tab.texts(css(".results li strong"))
  expect names.sorted().join(" ")
    == "Dog Dragon Goat Horse Monkey Ox Pig Rabbit Rat Rooster Snake Tiger"
  times = tab.texts(css(".results .time"))
  expect times == times.sorted()
  for place, name in names {
    if name == "Rat" {
      expect tab.texts(css("h1")) == ["The Rat comes {ordinal(place)}"]
    } else if name != "Ox" {
      expect tab.texts(css(".rival.is-{name.lower_ascii()} text")) == ["{place + 1}"]
    }
  }

  expect_wheel_to_show(tab, names)

  tab.click("Race again")
  wait(1s)
  expect tab.count(css(".results")) == 0 and tab.count(css(".rival text")) == 0
  expect 80.0 < position(tab, ".rat.is-perched").y < 120.0
}

test "a result is kept as the best for its own crossing, even after a reload" {
  set_time_limit(240s)
  tab = open_muted()
  tab.set_frame_rate(10)
  tab.click(css(".choice.at-night"))
  expect tab.texts(css("main.at-night [aria-pressed=true] strong")) == ["Night"]
  tab.click("Start the race")
  wait(60s)
  wait_for_the_calendar(tab)
  expect tab.count(css(".rat.is-cheering")) == 1
  best = "Best: 12th in {tab.texts(css(".yours .time"))[0]}"
  expected = ["Few waves, sleepy rivals", "Choppy, and a real race", best]
  tab.click("Choose a crossing")
  expect tab.texts(css(".choice small")) == expected
  tab.reload()
  expect tab.texts(css(".choice small")) == expected
}

// The rat's place and time, in the words of the first screen.
fn as_a_best(tab: BrowserTab) -> Text {
  "Best: {tab.texts(css(".place"))[0]} in {tab.texts(css(".clock"))[0]}"
}

test "a result is kept even if the player doesn't wait for the stragglers" {
  set_time_limit(240s)
  tab = near_the_shore()
  wait_until(() => tab.is_visible("Leap now!"))
  tab.press("space")
  wait_until(() => tab.count(css(".rat.is-cheering")) == 1)
  best = as_a_best(tab)
  if each(true, false) {
    tab.reload()
  } else {
    tab.press("escape")
    tab.click("Start over")
  }

  expect tab.texts(css(".choice.at-dawn small")) == [best]
}

test "a poor result spoils none of the bests, even those that another tab saved meanwhile" {
  set_time_limit(240s)
  tab = near_the_shore()
  bests =
    `"dawn":{"place":0,"ms":41000},"dusk":{"place":2,"ms":52500},"night":{"place":7,"ms":58250}`
  tab.store(:local, "records", `{"bests":{` + bests + "}}")
  wait_for_the_calendar(tab)
  tab.reload()
  expect tab.texts(css(".choice small"))
    == ["Best: 1st in 41.00 s", "Best: 3rd in 52.50 s", "Best: 8th in 58.25 s"]
}

test "the calendar is shown even if the result can't be saved" {
  set_time_limit(240s)
  tab = near_the_shore()
  tab.set_storage_full(true)
  wait_for_the_calendar(tab)
  expect tab.count(css(".results li")) == 12
  expect tab.is_visible("Your changes couldn't be saved on this device.")
}

test "Stet's notice that a result wasn't saved doesn't lie over the next race, and isn't lost" {
  set_time_limit(240s)
  notice = "Your changes couldn't be saved on this device."
  tab = near_the_shore()
  tab.set_storage_full(true)
  wait_for_the_calendar(tab)
  expect tab.is_visible(notice)
  tab.click("Race again")
  wait(1s)
  expect not tab.is_visible(notice)
  tab.press("escape")
  expect tab.is_visible(notice)
}

test "racing again keeps the crossing" {
  set_time_limit(240s)
  tab = open_muted()
  tab.set_frame_rate(10)
  tab.click(css(".choice.at-dusk"))
  tab.click("Start the race")
  wait(60s)
  wait_for_the_calendar(tab)
  tab.click("Race again")
  expect tab.count(css("main.at-dusk .standings")) == 1
}
