// A river's peaches, and what has become of each.
import ./point { Point }

pub const peach_count = 16

// `at` is where it floats, or used to.
pub data Peach { key id: Int, at: Point }

pub type Peaches { pub readonly list: List<Peach> }
  claim @list.size == 16

pub fn Peaches.new(spots: [Point]) -> Peaches {
  require spots.size == peach_count

  Peaches { list: List.filled_by(peach_count, id => Peach { id, at: spots[id] }) }
}
