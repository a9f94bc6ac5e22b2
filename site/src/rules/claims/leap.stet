// There's one leap.
//
// This has what a tick does. The claims of Race.leap and Race.possible_leap add who may leap, and
// one on Race that nothing puts him back on the ox or changes his aim.
part of race

// The leap is the player's to take, until the ox has landed.
spec fn leaves_the_leap_to_the_player(before: Race, after: Race) -> Bool {
  if before.rat is :riding(_) and not after.ox.is_ashore() { after.rat is :riding(_) }
}
