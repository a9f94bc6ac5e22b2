// Small helpers for SVG attributes.
import ../rules/point { Point }

pub fn move_to(point: Point) -> Text { "translate({point.x.to_fixed(1)} {point.y.to_fixed(1)})" }

// Draws its children, and their mirror image.
pub view BothSides(children: view()) {
  <g>children()</g>
  <g transform="scale(-1 1)">children()</g>
}
