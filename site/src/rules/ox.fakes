// Helpers for the tests of the ox. They're in this file because it may set his private fields.
import ./river { Feature, Kind }

pub fn river_with(kind: Kind, x: F64, y: F64) -> River {
  River { features: [Feature { id: 0, kind, at: Point { x, y } }] }
}

pub fn hungry_for(ms: Int) -> Ox { Ox { hungry_ms: ms } }

// The same ox, but a trick that was fresh now has this much power.
pub fn with_power(take ox: Ox, trick: Trick, power: Int) -> Ox {
  while ox.tricks.power(trick) > power { _ = ox.tricks.perform(trick) }
  while ox.tricks.power(trick) < power { ox.tricks.rest() }
  ox
}

// How hard a clump would pull if it were right under his nose.
pub fn appetite(ox: Ox) -> Int {
  pulls = ox.pulls(river_with(:reeds, ox.mouth().x, ox.mouth().y))
  pulls.filter(pull => pull.wish.urge == :reeds)[0].strength
}
