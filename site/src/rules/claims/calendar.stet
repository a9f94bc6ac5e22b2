// The calendar lists all twelve animals exactly once, in the order they reached shore.
//
// This has what a tick does. The claims on Race add that all ten rivals race and how ties fall, and
// those in ../calendar.stet that nobody is listed twice and when there's a calendar.
part of race

// An animal is written down in the very tick when it reaches the shore, after all who came before.
// There's one line for all twelve, whether they swim, fly or leap over it.
spec fn tick_keeps_the_calendar(before: Race, after: Race) -> Bool {
  has_all_who_landed = every animal: Animal {
    after.arrivals.has(animal) == (before.arrivals.has(animal) or after.distance(animal) >= shore_y)
  }

  has_all_who_landed
    and after.clock_ms == before.clock_ms + 5
    and after.arrivals.continues(before.arrivals, after.clock_ms)
}
