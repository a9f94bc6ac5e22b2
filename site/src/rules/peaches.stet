// A river's peaches, and what has become of each.
import ./point { Point }

pub const peach_count = 16

const most_carried = 2
const reach = 100.0

pub type State = afloat | carried | dangling | fed(at_ms: Int) | washed_away(at_ms: Int)

// A peach only goes forward, a step at a time, so none is picked or fed twice.
spec fn State.may_become(self, next: State) -> Bool {
  match (self, next) {
    (:afloat, :carried) | (:carried, :dangling | :washed_away(_)) | (:dangling, :fed(_)) => true
    else => self == next
  }
}

// `at` is where it floats, or used to.
pub data Peach { key id: Int, at: Point, state: State = :afloat }

pub type Peaches { pub readonly list: List<Peach> }
  claim @list.size == 16
  claim @list.count(peach => peach.state == :carried) <= 2
  claim @list.count(peach => peach.state == :dangling) <= 1

// They're the same peaches, and each is where it was or one step on.
pub spec fn Peaches.may_become(self, next: Peaches) -> Bool {
  every i, peach in @list {
    identical(next.list[i], Peach { ..peach, state: next.list[i].state })
      and peach.state.may_become(next.list[i].state)
  }
}

pub fn Peaches.new(spots: [Point]) -> Peaches {
  require spots.size == peach_count
  claim every peach in result.list { peach.state == :afloat }

  Peaches { list: List.filled_by(peach_count, id => Peach { id, at: spots[id] }) }
}

pub fn Peaches.carried(self) -> Int { @list.count(peach => peach.state == :carried) }

pub fn Peaches.is_one_dangling(self) -> Bool { @list.any(peach => peach.state == :dangling) }

// Picks all that are in reach of this point, while there's room. Returns false if there were none.
pub fn Peaches.pick(edit self, from: Point) -> Bool {
  claim (old self).may_become(self)
  claim every i, peach in @list {
    is_in_reach = old @list[i].state == :afloat and peach.at.distance_to(from) <= 100.0
    if peach.state == old @list[i].state { not is_in_reach or @carried() == 2 } else { is_in_reach }
  }

  before = @carried()
  var carried = before
  for checked, edit peach in @list {
    invariant carried == @list.count(it => it.state == :carried) and carried <= most_carried
    invariant every i, now in @list {
      was = old @list[i]
      is_in_reach = i < checked and was.state == :afloat and was.at.distance_to(from) <= reach
      identical(now, Peach { ..was, state: now.state })
        and if now.state == was.state {
          not is_in_reach or carried == most_carried
        } else {
          is_in_reach and now.state == :carried
        }
    }

    if carried < most_carried and peach.state == :afloat and peach.at.distance_to(from) <= reach {
      peach.state = :carried
      carried += 1
    }
  }

  carried > before
}

pub fn Peaches.dangle(edit self) {
  proved require @carried() > 0 and not @is_one_dangling()

  held = @list.find_where(peach => peach.state == :carried) else panic("his paws are empty")
  @list[held].state = :dangling
}

pub fn Peaches.feed(edit self, at_ms: Int) {
  proved require @is_one_dangling()

  offered = @list.find_where(peach => peach.state == :dangling) else panic("none is dangling")
  @list[offered].state = :fed(at_ms)
}

pub fn Peaches.wash_away(edit self, at_ms: Int) {
  for edit peach in @list {
    if peach.state == :carried { peach.state = :washed_away(at_ms) }
  }
}

pub data Tally { fed: Int, washed_away: Int, kept: Int, missed: Int }

// This is for the finish, by when none is dangling.
pub fn Peaches.tally(self) -> Tally {
  claim @is_one_dangling() or result.fed + result.washed_away + result.kept + result.missed == 16

  Tally {
    fed: @list.count(peach => peach.state is :fed(_)),
    washed_away: @list.count(peach => peach.state is :washed_away(_)),
    kept: @carried(),
    missed: @list.count(peach => peach.state == :afloat),
  }
}
