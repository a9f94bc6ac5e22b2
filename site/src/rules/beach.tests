import ./peaches { Tally }
import ./players { play }
import ./race { Race }
import ./rivals { Rival }
import ./river { shore_y }

// The dragon's whiskers reach furthest, to 56 from his middle as he bobs. A medal is narrower.
const widest_face = 112.0

fn does_one_hide_another(rivals: [Rival]) -> Bool {
  spots = rivals.filter(it => it.at.y >= shore_y).map(it => it.at.x).sorted_by(x => x)
  for i in 1..spots.size {
    if spots[i] - spots[i - 1] < widest_face { return true }
  }

  false
}

test "the dog doesn't hide the tiger on the Dusk river of seed 1, whose result is as it was" {
  race = play(Race(:dusk, 1), :skilled)
  times = race.arrivals.list.map(it => "{it.animal.name} {it.at_ms}")
  expect times[..6].join(", ")
    == "rat 32630, ox 33710, tiger 48585, rabbit 48805, horse 52760, dragon 54180"
  expect times[6..].join(", ")
    == "snake 55560, goat 56690, rooster 58555, monkey 59515, dog 65865, pig 67320"
  expect race.peaches.tally() == Tally { fed: 4, washed_away: 0, kept: 0, missed: 12 }
  expect not does_one_hide_another(race.rivals)
}
