// The peaches, wherever they are.
import ../rules/point { Point }
import ./svg { move_to }

// This is drawn around the origin, and its radius is about 24.
pub view Fruit() {
  <g class="fruit">
    <path fill="#ffb877" d="M0-17C14-28 29-14 24 4Q20 19 0 26Q-20 19-24 4C-29-14-14-28 0-17z"/>
    <path fill="#ff7088" stroke="none" d="M2-16C14-25 27-13 22 4Q19 17 2 24Q13 4 2-16z"/>
    <path fill="none" stroke-width="2" d="M0-17Q9-4 5 10"/>
    <path fill="#58b030" d="M0-18Q-4-36-24-31Q-18-15 0-18z"/>
  </g>
}

// The halo is the same at any hour, so that it stands out from dark water too.
pub view FloatingPeach(at: Point) {
  <g class="peach afloat" transform={move_to(at)}>
    <circle class="halo" r="44"/>
    <g class="bobbing"><Fruit/></g>
  </g>
}
