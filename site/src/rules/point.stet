// A place on the river. x is 0 in the middle of the course, and y grows toward the far shore, which
// is down the screen.
pub data Point { x: F64 = 0.0, y: F64 = 0.0 }

pub fn Point.distance_to(self, other: Point) -> F64 { (other.x - @x).hypot(other.y - @y) }

// The point that's this share of the way to `other`.
pub fn Point.toward(self, other: Point, share: F64) -> Point {
  Point { x: @x + (other.x - @x) * share, y: @y + (other.y - @y) * share }
}

expect Point { x: 1.0, y: 1.0 }.distance_to(Point { x: 4.0, y: 5.0 }) == 5.0
expect Point { x: 2.0 }.toward(Point { x: 6.0, y: 8.0 }, 0.25) == Point { x: 3.0, y: 2.0 }
