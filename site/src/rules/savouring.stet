// The ox's bliss over a peach. It's only a look: it's read from a race, which knows nothing of it.
import ./race { Race }

const savouring_ms = 1_000

// It ends with the race too, whose clock then stops for good.
pub fn is_savouring(race: Race) -> Bool {
  claim result
    == (not race.is_over() and any peach in race.peaches.list {
      peach.state is :fed(at_ms) and race.clock_ms < at_ms + 1_000
    })

  not race.is_over() and race.peaches.list.any(peach => {
    peach.state is :fed(at_ms) and race.clock_ms - at_ms < savouring_ms
  })
}

// His eyes have to show every turn before he makes it, even in bliss. On the sand he makes no more.
pub fn has_eyes_shut(race: Race) -> Bool {
  is_savouring(race) and (race.ox.is_ashore() or not race.ox.mind.means_to_turn())
}

// This is only for the proofs below.
fn after_a_tick(take race: Race) -> Race? {
  _ = race.tick()
  race
}

// Until the race is over, he savours each peach that he's fed, and nothing else sets him off.
pub proof fn savours_what_he_is_fed(race: Race, next: Race) {
  require after_a_tick(race) is some(after) and identical(after, next)

  spec is_fed = race.peaches.is_one_dangling() and not next.peaches.is_one_dangling()
  claim if is_fed and not next.is_over() { is_savouring(next) }
  claim if is_savouring(next) and not is_fed and not race.is_over() { is_savouring(race) }

  prove race.peaches.may_become(next.peaches)
  prove every i, peach in next.peaches.list {
    if peach.state is :fed(_) and not is_fed { race.peaches.list[i].state == peach.state }
  }
}

// A turn is due in the tick before he makes it, and so all the way back through the 0.35 s glance
// that led to it. His eyes are never shut while one is due.
pub proof fn never_turns_unseen(race: Race, next: Race) {
  require after_a_tick(race) is some(after) and identical(after, next)

  spec (was, now) = (race.ox.mind, next.ox.mind)
  claim if now.heading != was.heading { is_turn_due(race) and now.gazed_ms == 350 }
  claim if is_turn_due(next) and now.gazed_ms > 0 {
    is_turn_due(race) and now.gazed_ms <= was.gazed_ms + 5
  }

  claim has_eyes_shut(race) == (is_savouring(race) and not is_turn_due(race))
}

spec fn is_turn_due(race: Race) -> Bool { not race.ox.is_ashore() and race.ox.mind.means_to_turn() }
