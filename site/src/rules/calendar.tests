test "there's no calendar until the last animal is ashore" {
  var arrivals = Arrivals()
  for i, animal in Animal.all.reversed() {
    expect arrivals.calendar() is none
    arrivals.record(animal, i * 100)
  }

  calendar = arrivals.calendar() else panic("everyone is ashore")
  expect calendar.places.map(arrival => arrival.animal) == Animal.all.reversed()
  expect calendar.place_of(:pig) == 0 and calendar.place_of(:rat) == 11
}

test "an animal that's seen again keeps its first time" {
  var arrivals = Arrivals()
  arrivals.record(:dog, 10)
  arrivals.record(:pig, 10)
  arrivals.record(:dog, 20)
  expect arrivals.list == [Arrival { animal: :dog, at_ms: 10 }, Arrival { animal: :pig, at_ms: 10 }]
}
