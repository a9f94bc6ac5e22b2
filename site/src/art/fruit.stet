// The peaches, wherever they are.
import ../rules/peaches { Peach }
import ../rules/point { Point }
import ./svg { move_to }

// This is drawn around the origin, and its radius is about 24.
pub view Fruit() {
  <g class="fruit">
    <path fill="#ffb877" d="M0-17C14-28 29-14 24 4Q20 19 0 26Q-20 19-24 4C-29-14-14-28 0-17z"/>
    <path fill="#ff7088" stroke="none" d="M2-16C14-25 27-13 22 4Q19 17 2 24Q13 4 2-16z"/>
    <path fill="none" stroke-width="2" d="M0-17Q9-4 5 10"/>
    <path fill="#58b030" d="M0-18Q-4-36-24-31Q-18-15 0-18z"/>
  </g>
}

// A peach as a picture of its own, for use among text.
pub view PeachPicture() {
  <svg class="picture" viewBox="-30 -33 60 60" aria-hidden="true"><Fruit/></svg>
}

// The halo is the same at any hour, so that it stands out from dark water too.
pub view FloatingPeach(at: Point) {
  <g class="peach afloat" transform={move_to(at)}>
    <circle class="halo" r="44"/>
    <g class="bobbing"><Fruit/></g>
  </g>
}

// This is drawn from the crown of the ox's head. The string runs between his eyes, and hides
// neither.
pub view DanglingPeach() {
  <g class="peach dangling">
    <path class="string" d="M0-8V128"/>
    <g transform="translate(0 142)"><Fruit/></g>
  </g>
}

const spill_ms = 1_400

// Those that a wave has just taken tumble away on either side of the rat. They keep level with him,
// since the wave itself is off the screen too soon for anyone to see what it took.
pub view Spill(peaches: [Peach], clock_ms: Int, rat_at: Point) {
  for i, share in peaches.filter_map(peach => share_spilled(peach, clock_ms)) key i {
    side = F64(i * 2 - 1)
    at = Point { x: rat_at.x + side * (30.0 + 170.0 * share.sqrt()), y: rat_at.y }
    <g
      class="peach washed-away"
      transform="{move_to(at)} rotate({(side * 400.0 * share).to_fixed(0)})"
      opacity={min(1.0, 3.0 * (1.0 - share))}
    >
      <circle class="halo" r="36" stroke-dasharray="10 12"/>
      <Fruit/>
    </g>
  }
}

// How much of its tumble is over, if it's in one.
fn share_spilled(peach: Peach, clock_ms: Int) -> F64? {
  :washed_away(at_ms) = peach.state else return none
  if clock_ms - at_ms < spill_ms { F64(clock_ms - at_ms) / F64(spill_ms) } else { none }
}
