import ./race { Event, Race, among, leap_early, tick_for, tick_until_ox_at, wear_down, with_two }
import ./rider { Perch }
import ./river { River, Wave }
import ./tricks { Trick }

// The ox swims straight down the middle, so the left ear stays this far from it.
const left_ear_x = -92.0

// Leaves the rat standing there, after a tug that the ox has ignored.
fn on_left_ear(spots: [Point]) -> Race { among(River {}, spots, standing_on: :left_ear) }

test "a rat on an ear picks a peach that passes within 100, with no further press" {
  (distance, picks) = each((60.0, true), (99.0, true), (101.0, false), (120.0, false))
  (ear, side) = each((Perch.left_ear, -1.0), (Perch.right_ear, 1.0))
  spot = Point { x: side * (92.0 + distance), y: 400.0 }
  var race = among(River {}, [spot], standing_on: ear)
  events = tick_until_ox_at(edit race, 800.0)
  expect events == if picks { [Event.picked] } else { [] }
  expect race.peaches.list[0]
    == Peach { id: 0, at: spot, state: if picks { :carried } else { :afloat } }
  expect Trick.all.all(trick => race.ox.tricks.power(trick) == 100)
}

test "he picks nothing from the horns or the tail" {
  spot = Point { x: 60.0, y: 400.0 }
  var race = among(River {}, [spot], standing_on: each(Perch.horns, Perch.tail))
  expect tick_until_ox_at(edit race, 900.0).is_empty() and race.peaches.carried() == 0
}

test "with two in his paws he leaves a third afloat, even if all three come at once" {
  gap = each(0.0, 200.0)
  var race =
    on_left_ear(List.filled_by(3, i => Point { x: left_ear_x - 60.0, y: 400.0 + gap * F64(i) }))
  _ = tick_until_ox_at(edit race, 1_200.0)
  expect race.peaches.list[..3].map(peach => peach.state) == [State.carried, :carried, :afloat]
}

test "he can't pick while he runs, and picks as he tugs, even if the ox ignores that" {
  is_ignored = each(false, true)
  var race = among(River {}, [Point { x: -60.0, y: 40.0 }])
  if is_ignored { wear_down(edit race, :left_ear, 25) }
  race.send_rat(:left_ear)
  expect tick_for(edit race, 180).is_empty()
  tug: Event = if is_ignored { :ignored(:left_ear) } else { :heeded(:left_ear) }
  expect race.tick() == [tug, :picked]
}

test "he can't pick once he has set off from the ear, or has leapt from it" {
  var race = on_left_ear([Point { x: left_ear_x, y: 22.0 }])
  if each(true, false) { race.send_rat(:horns) } else { leap_early(edit race) }
  expect not tick_for(edit race, 1_000).has(:picked)
}

const one_wave = River { waves: [Wave { id: 0, y: 500.0 }] }

test "a wave that catches him on the tail or an ear washes both away, for good" {
  var race = with_two(one_wave)
  race.send_rat(each(Trick.tail, Trick.left_ear))
  while not race.tick().has(:swept) { expect race.peaches.carried() == 2 and race.clock_ms < 5_000 }
  washed = State.washed_away(race.clock_ms)
  for _ in 0..2 {
    expect race.peaches.carried() == 0 and race.peaches.list.count(it => it.state == washed) == 2
    _ = tick_for(edit race, 5_000)
  }
}

test "if a wave and a peach reach him in the same tick, the peach stays afloat" {
  // Without the wave, he'd pick it in the first tick. It's also in reach as he starts to cling.
  has_wave = each(true, false)
  river = River { waves: if has_wave { [Wave { id: 0, y: 22.0 }] } else { [] } }
  var race = among(river, [Point { x: left_ear_x }], standing_on: :left_ear)
  expect race.tick() == [if has_wave { Event.swept } else { Event.picked }]
  expect tick_for(edit race, 3_000).is_empty()
  expect race.peaches.list[0].state == if has_wave { :afloat } else { :carried }
}
