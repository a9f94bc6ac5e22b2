// A river's peaches, and what has become of each.
import ./point { Point }

pub const peach_count = 16

const most_carried = 2
const reach = 100.0

pub type Place = afloat | carried | dangling | fed | washed_away(at_ms: Int)

// `at` is where it floats, or used to.
pub data Peach { key id: Int, at: Point, place: Place = :afloat }

pub type Peaches { pub readonly list: List<Peach> }
  claim @list.size == 16
  claim @list.count(peach => peach.place == :carried) <= 2

pub fn Peaches.new(spots: [Point]) -> Peaches {
  require spots.size == peach_count

  Peaches { list: List.filled_by(peach_count, id => Peach { id, at: spots[id] }) }
}

pub fn Peaches.carried(self) -> Int { @list.count(peach => peach.place == :carried) }

pub fn Peaches.is_one_dangling(self) -> Bool { @list.any(peach => peach.place == :dangling) }

// Picks all that are in reach of this point, while there's room. Returns false if there were none.
pub fn Peaches.pick(edit self, from: Point) -> Bool {
  before = @carried()
  var carried = before
  for edit peach in @list {
    if carried < most_carried and peach.place == :afloat and peach.at.distance_to(from) <= reach {
      peach.place = :carried
      carried += 1
    }
  }

  carried > before
}

pub fn Peaches.dangle(edit self) {
  held = @list.find_where(peach => peach.place == :carried) else panic("his paws are empty")
  @list[held].place = :dangling
}

pub fn Peaches.feed(edit self) {
  offered = @list.find_where(peach => peach.place == :dangling) else panic("none is dangling")
  @list[offered].place = :fed
}

pub fn Peaches.wash_away(edit self, at_ms: Int) {
  for edit peach in @list {
    if peach.place == :carried { peach.place = :washed_away(at_ms) }
  }
}

pub data Tally { fed: Int, washed_away: Int, kept: Int, missed: Int }

// This is for the finish, by when none is dangling.
pub fn Peaches.tally(self) -> Tally {
  Tally {
    fed: @list.count(peach => peach.place == :fed),
    washed_away: @list.count(peach => peach.place is :washed_away(_)),
    kept: @carried(),
    missed: @list.count(peach => peach.place == :afloat),
  }
}
