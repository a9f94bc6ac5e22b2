// The rat while he's on the ox. Every path runs out from between the horns, so he has to pass them
// on his way from one place to another.
import ./point { Point }
import ./tricks { Trick }
import ./units { tick_ms }

// The four places where he can stand. Each has its spot, measured from the crown of the ox's head,
// the time that it takes to run there from the horns, and the trick that a touch there orders.
pub table Perch | spot: Point                 | run_ms: Int | trick: Trick {
  left_ear      | Point { x: -92.0, y: 22.0 } | 180         | :left_ear
  right_ear     | Point { x: 92.0, y: 22.0 }  | 180         | :right_ear
  horns         | Point {}                    | 0           | :horns
  tail          | Point { y: -225.0 }         | 520         | :tail
}

// Where he has to be to do each trick.
pub table perch_for(trick: Trick) -> Perch {
  :left_ear        => :left_ear
  :right_ear       => :right_ear
  :horns or :peach => :horns
  :tail            => :tail
}

pub const clinging_ms = 2_500

const tip_of_tail = Point { y: -290.0 }

// He's on the path from the horns to one perch, and has run `along_ms` of it.
pub type Rider {
  pub readonly path: Perch = :horns,
  along_ms: Int = 0,
  pub readonly errand: Trick? = none,
  clings_for_ms: Int = 0,
  swept_from: Point = Point {},
}
  claim 0 <= @along_ms <= @path.run_ms and @along_ms % tick_ms == 0
  claim if @clings_for_ms > 0 { @path == :tail and @errand is none }

pub fn Rider.new() -> Rider { Rider {} }

pub fn Rider.is_clinging(self) -> Bool { @clings_for_ms > 0 }

pub spec fn Rider.is_on_the_horns(self) -> Bool {
  @path == :horns and @along_ms == 0 and not @is_clinging()
}

pub fn Rider.stands_on_an_ear(self) -> Bool {
  @path is :left_ear | :right_ear and @along_ms >= @path.run_ms and @errand is none
}

// Where he is, measured from the crown of the ox's head.
pub fn Rider.offset(self) -> Point {
  if not @is_clinging() {
    return Point {}.toward(@path.spot, F64(@along_ms) / F64(max(1, @path.run_ms)))
  }

  carried = min(F64(clinging_ms - @clings_for_ms) / 500.0, 1.0)
  climbed = max(1.0 - F64(@clings_for_ms) / 400.0, 0.0)
  @swept_from.toward(tip_of_tail, carried).toward(Perch.tail.spot, climbed)
}

// The head and the shoulders stay above a wave. The ears, the rump and the tail go under.
pub fn Rider.is_low(self) -> Bool { @along_ms > @path.run_ms / 2 }

// A new errand replaces the one that he's on.
pub fn Rider.send(edit self, trick: Trick) {
  if not @is_clinging() { @errand = trick }
}

// Lets one tick pass. Returns the trick that he does, if he has just got there.
pub fn Rider.scamper(edit self) -> Trick? {
  claim if result is some(trick) {
    old @errand == trick
      and @errand is none
      and @path == perch_for(trick)
      and @along_ms >= @path.run_ms
  }

  @clings_for_ms = max(0, @clings_for_ms - tick_ms)
  goal = perch_for(try @errand)
  if @along_ms == 0 { @path = goal }
  if @path != goal {
    @along_ms -= tick_ms
  } else if @along_ms < goal.run_ms {
    @along_ms += tick_ms
  } else {
    return @errand.take()
  }

  none
}

// Returns true if the wave sweeps him off, which leaves him hanging on to the tail.
pub fn Rider.meet_wave(edit self) -> Bool {
  claim result == (old @is_low() and not old @is_clinging())
  claim if result { @is_clinging() and @errand is none } else { identical(self, old self) }

  if @is_clinging() or not @is_low() { return false }
  self = Rider {
    path: :tail,
    along_ms: Perch.tail.run_ms,
    clings_for_ms: clinging_ms,
    swept_from: @offset(),
  }

  true
}
