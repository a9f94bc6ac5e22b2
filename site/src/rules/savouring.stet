// The ox's bliss over a peach. It's only a look: it's read from a race, which knows nothing of it.
import ./race { Race }

const savouring_ms = 1_000

// It ends with the race too, whose clock then stops for good.
pub fn is_savouring(race: Race) -> Bool {
  not race.is_over() and race.peaches.list.any(peach => {
    peach.place is :fed(at_ms) and race.clock_ms - at_ms < savouring_ms
  })
}

// His eyes have to show every turn before he makes it, even in bliss. On the sand he makes no more.
pub fn has_eyes_shut(race: Race) -> Bool {
  is_savouring(race) and (race.ox.is_ashore() or not race.ox.mind.means_to_turn())
}
