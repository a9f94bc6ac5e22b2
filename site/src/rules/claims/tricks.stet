// A repeated trick weakens until it has been rested.
//
// This has what a tick does. The points and the times are in the spec functions of ../tricks.stet
// and ../ox.stet, and the claims of Race.new and Race.send_rat add how tricks and errands begin.
part of race

// A trick is done just once for each order, and wears down. In any other tick, they all rest.
spec fn tick_wears_and_rests_tricks(before: Race, after: Race, events: [Event]) -> Bool {
  takes_no_new_errand(before, after)
    and rests_unless_one_is_done(before, after, events)
    and wears_what_is_done(before, after, events)
}

// Only the player gives him one, until the ox has landed.
spec fn takes_no_new_errand(before: Race, after: Race) -> Bool {
  after.errand() is none or after.errand() == before.errand() or after.ox.is_ashore()
}

spec fn rests_unless_one_is_done(before: Race, after: Race, events: [Event]) -> Bool {
  before.ox.is_ashore()
    or after.ox.has_rested(before.ox)
    or (before.ox.is_offered_peach() and after.ox.has_been_fed(before.ox))
    or any trick: Trick { is_done(trick, events) }
}

spec fn wears_what_is_done(before: Race, after: Race, events: [Event]) -> Bool {
  every trick: Trick {
    if is_done(trick, events) {
      before.errand() == trick
        and after.errand() is none
        and after.ox.has_felt(trick, before.ox)
        and events.has(:heeded(trick)) == (before.ox.tricks.next_power(trick) > 30)
    }
  }
}

// This is the ox's part of a tick. No trick follows a feeding in the same tick, since the rat is
// then waiting on the horns or leaving them. So each trick finds the ox only rested.
spec fn ox_rests_or_is_fed(before: Race, after: Race, event: Event?) -> Bool {
  if before.ox.is_ashore() { return event is none and identical(after, before) }
  identical(after.rat, before.rat) and match event {
    none => after.ox.has_rested(before.ox)
    some(:fed) => before.ox.is_offered_peach() and after.ox.has_been_fed(before.ox)
    else => false
  }
}

// This is the rat's part of a tick. He touches the ox only by a trick that he was sent to do, which
// neither steers nor moves him.
spec fn rat_does_only_his_errand(before: Race, after: Race, event: Event?) -> Bool {
  was_sent = every trick: Trick {
    if event == :heeded(trick) or event == :ignored(trick) {
      before.errand() == trick and after.errand() is none and not before.ox.is_ashore()
    }
  }

  was_sent
    and takes_no_new_errand(before, after)
    and event is none | some(:heeded(_) | :ignored(_) | :swept | :splashed)
    and (event is some(:heeded(_) | :ignored(_)) or identical(after.ox, before.ox))
    and after.ox.mind == before.ox.mind
    and identical(after.ox.at, before.ox.at)
}

// If the ox has only rested since an earlier moment, a trick now completes his tick from there.
spec fn ox_feels_what_is_done(before: Race, after: Race, event: Event?) -> Bool {
  some(:heeded(trick) | :ignored(trick)) = event else return true
  every earlier: Ox {
    if before.ox.has_rested(earlier) {
      after.ox.has_felt(trick, earlier)
        and (event == :heeded(trick)) == (earlier.tricks.next_power(trick) > 30)
    }
  }
}

spec fn is_done(trick: Trick, events: [Event]) -> Bool {
  events.has(:heeded(trick)) or events.has(:ignored(trick))
}

// The trick that the rat is on his way to do.
spec fn Race.errand(self) -> Trick? {
  if @rat is :riding(on_back) { on_back.errand } else { none }
}
