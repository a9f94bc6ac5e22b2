// How far from the ox the leap's ring can be, for the tests of the layout.
import ../helpers/layouts { Reach, layouts }
import ./mind { full_turn }
import ./ox { Ox, top_speed }
import ./players { Player }
import ./point { Point }
import ./race { Race }
import ./rat { Leap }
import ./rider { Rider }
import ./river { Crossing, River }
import ./tricks { Trick }

// An ox at each heading, as he turns all the way to either side.
fn every_heading() -> List<Ox> {
  var oxen = List<Ox>()
  for ear in [Trick.left_ear, Trick.right_ear] {
    var ox = Ox(), river = River {}
    _ = ox.feel(ear)
    while ox.mind.heading.abs() < full_turn {
      ox.swim(edit river)
      oxen.push(ox)
    }
  }

  oxen
}

// Each step of the rat's run to each place.
fn every_footing() -> List<Point> {
  var offsets = List<Point>()
  for trick in Trick.all {
    var rider = Rider()
    rider.send(trick)
    while rider.scamper() is none { offsets.push(rider.offset()) }
  }

  offsets
}

// The top left and bottom right of all the places where the ring's center can be, from his crown.
fn ring_reach() -> (Point, Point) {
  var least = Point {}, most = Point {}
  footings = every_footing()
  for ox in every_heading() {
    for offset in footings {
      for speed in [0.0, top_speed] {
        to = Leap(ox.point_on_body(offset), speed).to
        least = Point { x: min(least.x, to.x - ox.at.x), y: min(least.y, to.y - ox.at.y) }
        most = Point { x: max(most.x, to.x - ox.at.x), y: max(most.y, to.y - ox.at.y) }
      }
    }
  }

  (least, most)
}

// 225 sin 28° to each side from the tail, and 92 sin 28° + 22 cos 28° + 240 + 0.7 × 360 from an
// ear.
test "the ring reaches furthest sideways from the tail, and furthest ahead from an ear" {
  (least, most) = ring_reach()
  expect (least.x.round(), most.x.round(), most.y.round()) == (-106.0, 106.0, 555.0)
}

test "test/race_layout.mjs is given that reach to keep clear" {
  (least, most) = ring_reach()
  expect layouts().ring_reach == Reach { side: max(-least.x, most.x).ceil(), ahead: most.y.ceil() }
}

test "no race puts the ring beyond that reach" (crossing: Crossing, seed: u32) {
  set_time_limit(240s)
  (least, most) = ring_reach()
  var race = Race(crossing, seed), player = Player(:blind, seed: seed)
  while race.rat is :riding(_) {
    if race.possible_leap() is some(leap) {
      expect least.x - 0.01 <= leap.to.x - race.ox.at.x <= most.x + 0.01
      expect least.y <= leap.to.y - race.ox.at.y <= most.y
    }

    _ = player.play_tick(edit race)
  }
}
