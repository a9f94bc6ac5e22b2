import ../rules/race { at_lunch, press, tick_for, wear_down }

test "a peach that he's fed at the reeds shows for its second, and then the reeds do again" {
  var race = at_lunch(65)

  // He ignores the tug, and stays at his lunch.
  wear_down(edit race, :left_ear, 25)
  _ = press(edit race, :peach)
  expect mouthful(race) == :reeds
  expect press(edit race, :left_ear) == [Event.fed] and mouthful(race) == :peach
  _ = tick_for(edit race, 995)
  expect race.ox.is_eating(race.river) and mouthful(race) == :peach
  _ = race.tick()
  expect mouthful(race) == :reeds
}
