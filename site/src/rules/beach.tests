import ./peaches { Tally }
import ./players { Player, Style, play }
import ./race { Race }
import ./rivals { Rival }
import ./river { Crossing, shore_y }

// The dragon's whiskers reach furthest, to 56 from his middle as he bobs. A medal is narrower.
const widest_face = 112.0

fn does_one_hide_another(rivals: [Rival]) -> Bool {
  spots = rivals.filter(it => it.at.y >= shore_y).map(it => it.at.x).sorted_by(x => x)
  for i in 1..spots.size {
    if spots[i] - spots[i - 1] < widest_face { return true }
  }

  false
}

test "the dog doesn't hide the tiger on the Dusk river of seed 1, whose result is as it was" {
  race = play(Race(:dusk, 1), :skilled)
  times = race.arrivals.list.map(it => "{it.animal.name} {it.at_ms}")
  expect times[..6].join(", ")
    == "rat 32630, ox 33710, tiger 48585, rabbit 48805, horse 52760, dragon 54180"
  expect times[6..].join(", ")
    == "snake 55560, goat 56690, rooster 58555, monkey 59515, dog 65865, pig 67320"
  expect race.peaches.tally() == Tally { fed: 4, washed_away: 0, kept: 0, missed: 12 }
  expect not does_one_hide_another(race.rivals)
}

test "on that river, each rival ends up in its own place along the beach" {
  row = play(Race(:dusk, 1), :skilled).rivals.sorted_by(it => it.at.x)
  stands = row.map(it => "{it.animal.name} {it.at.x.to_fixed(0)}")
  expect stands[..5].join(", ") == "goat -792, monkey -677, dragon -562, tiger -447, dog -332"
  expect stands[5..].join(", ") == "rabbit 230, pig 345, horse 460, snake 575, rooster 690"
}

// Plays a whole race, and looks at the rivals after every tick.
fn expect_a_tidy_beach(take race: Race, take player: Player) {
  while not race.is_over() {
    before = race.rivals.map(it => it.at.x)
    _ = player.play_tick(edit race)
    expect not does_one_hide_another(race.rivals)
    for i, rival in race.rivals {
      // That's a tenth of a body in a tick.
      expect (rival.at.x - before[i]).abs() < 6.4
      if race.ox.is_ashore() and rival.at.y >= shore_y {
        expect (rival.at.x - race.ox.at.x).abs() > 100.0
      }
    }
  }
}

test "on 100 rivers of each crossing, no rival on the beach hides another, jumps or blocks the ox" {
  set_time_limit(600s)
  (crossing, style) = (each(Crossing.all), each(Style.idle, Style.skilled))
  for seed in 0..100 { expect_a_tidy_beach(Race(crossing, seed), Player(style)) }
}

test "nor does one when the ox is steered at random" (crossing: Crossing, seed: u32) {
  set_time_limit(240s)
  expect_a_tidy_beach(Race(crossing, seed), Player(:blind, seed: seed))
}
