// The ox follows his strongest urge, and his eyes show it before he turns.
//
// This has what a tick does, in the words of ../mind.stet. A claim on Race adds that the player's
// orders move only the rat, and ../savouring.stet that shut eyes never hide a turn.
part of race

// Until he lands, the ox looks at his strongest urge, and turns only as his eyes have shown.
spec fn ox_follows_his_eyes(before: Race, after: Race) -> Bool {
  if before.ox.is_ashore() { return identical(after.ox, before.ox) }
  (was, now) = (before.ox.mind, after.ox.mind)
  now.eyes_the_strongest(before.ox.pulls(before.river))
    and now.follows_his_eyes(was)
    and turns_with_warning(was, now)
}

// No turn takes the player by surprise, or goes away from the side that he's looking to.
spec fn turns_with_warning(was: Mind, now: Mind) -> Bool {
  if now.heading == was.heading { return true }
  away_from: Side = if now.heading > was.heading { :left } else { :right }
  now.gaze == was.gaze and now.gazed_ms >= 350 and was.gaze.side != away_from
}
