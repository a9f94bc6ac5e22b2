// Each of the 16 peaches is always in just one state.
//
// This has what a tick does. The claims in ../peaches.stet add the counts and the steps that a
// peach can take, those on Race tie the ox's urge to the dangle, and Race.send_rat's says when one
// is refused.
part of race

spec fn tick_moves_peaches_on(before: Race, after: Race, events: [Event]) -> Bool {
  picks_all_in_reach(before, after)
    and keeps_hold_of_them(before, after, events)
    and dangles_until_fed(before, after)
    and notes_when_he_is_fed(before, after)
}

// He picks all that he has room for within 100, if he stands on an ear, and nothing otherwise.
spec fn picks_all_in_reach(before: Race, after: Race) -> Bool {
  every i, peach in after.peaches.list {
    rat_at = after.rat.position(after.ox)
    is_in_reach = after.stands_on_an_ear() and peach.at.distance_to(rat_at) <= 100.0
    is_full = after.peaches.carried() == 2
    if before.peaches.list[i].state == :afloat {
      if peach.state == :afloat { not is_in_reach or is_full } else { is_in_reach }
    }
  }
}

// A peach leaves his paws only for a wave that sweeps him, which leaves him none, or for the ox.
spec fn keeps_hold_of_them(before: Race, after: Race, events: [Event]) -> Bool {
  if events.has(:swept) and not after.is_swept_bare() { return false }
  every i, peach in after.peaches.list {
    if before.peaches.list[i].state == :carried and peach.state != :carried {
      events.has(if peach.state == :dangling { :heeded(:peach) } else { :swept })
    }
  }
}

// A dangle goes on just until its 3 s are up, the rat leaves the horns or the ox lands.
spec fn dangles_until_fed(before: Race, after: Race) -> Bool {
  if not before.peaches.is_one_dangling() { return true }
  goes_on =
    after.is_on_the_horns() and before.ox.nudged_ms() + 5 < 3_000 and not after.ox.is_ashore()
  after.peaches.is_one_dangling() == goes_on
    and if goes_on { after.ox.has_rested(before.ox) } else { after.ox.has_been_fed(before.ox) }
}

// A peach that he's fed keeps the time of that tick.
spec fn notes_when_he_is_fed(before: Race, after: Race) -> Bool {
  every i, peach in after.peaches.list {
    if before.peaches.list[i].state == :dangling and peach.state is :fed(at_ms) {
      at_ms == after.clock_ms
    }
  }
}

// This is the ox's part of a tick. The rat hasn't moved yet, so his errand tells if he's leaving.
spec fn ox_is_fed_when_due(before: Race, after: Race, event: Event?) -> Bool {
  is_staying = after.is_on_the_horns() and after.errand() is none
  goes_on = is_staying and before.ox.nudged_ms() + 5 < 3_000 and not after.ox.is_ashore()
  moves_only_the_dangling_one = every i, peach in after.peaches.list {
    was = before.peaches.list[i].state
    peach.state == if was == :dangling and not goes_on { :fed(after.clock_ms) } else { was }
  }

  moves_only_the_dangling_one
    and if before.peaches.is_one_dangling() {
      (event is none) == goes_on
        and after.peaches.is_one_dangling() == goes_on
        and (after.rat is not :riding(_) or after.waits_on_the_horns())
    } else {
      event is none
    }
}

// This is the rat's part of a tick. He parts with a peach only to a wave or by dangling it, and
// nothing disturbs him while he waits on the horns.
spec fn rat_parts_with_peaches(before: Race, after: Race, event: Event?) -> Bool {
  moves_only_carried_ones = every i, peach in after.peaches.list {
    was = before.peaches.list[i].state
    peach.state == was
      or (was == :carried and (peach.state == :dangling) == (event == :heeded(:peach)))
  }

  is_left_in_peace = event is not some(:heeded(_) | :ignored(_) | :swept)
    and (after.ox.is_ashore() or after.is_on_the_horns() == (before.errand() is none))

  moves_only_carried_ones
    and (event == :swept or event == :heeded(:peach) or identical(after.peaches, before.peaches))
    and (event != :swept or after.is_swept_bare())
    and (not before.waits_on_the_horns() or is_left_in_peace)
}

spec fn Race.is_swept_bare(self) -> Bool { @peaches.carried() == 0 and not @has_footing() }

spec fn Race.is_on_the_horns(self) -> Bool {
  @rat is :riding(on_back) and on_back.is_on_the_horns()
}

// He's there with no trick to do, though he may be about to leave.
spec fn Race.waits_on_the_horns(self) -> Bool {
  @is_on_the_horns() and @errand() is not some(:horns | :peach)
}
