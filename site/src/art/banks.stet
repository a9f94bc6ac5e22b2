// The two banks, and the Jade Emperor, who waits on the far one.
import ../rules/point { Point }
import ../rules/river { shore_y }
import ./svg { BothSides, move_to }

const ragged_edge = "M-3000 0" + "q50-18 100 0t100 0".repeat(30)

pub view NearBank() {
  <g transform="translate(0 -215)">
    <path class="surf" d={ragged_edge}/>
    <path class="sand" d="{ragged_edge}v-600H-3000z"/>
    <path class="grass" transform="translate(70 -62)" d="{ragged_edge}v-600H-3000z"/>
    for i in -5..5 {
      <PeachTree at={Point { x: F64(i * 360 + 180), y: -48.0 }}/>
    }
  </g>
}

// The shoreline is straight, since it's the finishing line. The Emperor's cloud follows the ox.
pub view FarBank(ox_x: F64) {
  <g class="far-bank" transform={move_to(Point { y: shore_y })}>
    <path class="shoal" transform="translate(0 -110)" d="{ragged_edge}v120H-3000z"/>
    <path class="surf" transform="translate(0 -2)" d={ragged_edge}/>
    <rect class="sand" x="-3000" width="6000" height="300"/>
    <path class="grass" transform="translate(0 235)" d="{ragged_edge}v1500H-3000z"/>
    for i in -5..5 {
      <PeachTree at={Point { x: F64(i * 440 + 220), y: 300.0 }}/>
    }
    <g transform={move_to(Point { x: ox_x, y: 205.0 })}><Emperor/></g>
  </g>
}

view PeachTree(at: Point) {
  <g class="inked" transform={move_to(at)}>
    <path fill="#6d4630" d="M-9 0Q-2-30-20-56H20Q2-30 9 0z"/>
    <path
      fill="#f9bcc6"
      d="M-46-44a24 24 0 0 1-4-46a30 30 0 0 1 48-22a30 30 0 0 1 50 20a25 25 0 0 1-2 48q-46 14-92 0z"
    />
    <path stroke="#e8708a" stroke-width="10" d="M-42-66h0M-20-94h0M-6-60h0M20-90h0M40-64h0"/>
  </g>
}

view Emperor() {
  <g class="inked hovering">
    <path fill="#2fa58c" d="M0 6C40 6 54 44 58 74H-58C-54 44-40 6 0 6z"/>
    <path fill="#f5bd42" d="M-40 44Q0 30 40 44L36 66Q0 54-36 66z"/>
    <circle fill="#f8d3ae" cy="-6" r="23"/>
    <path class="beard" d="M-7 14Q0 56 7 14zM0 3Q-18 2-22 24Q-12 8 0 8Q12 8 22 24Q18 2 0 3"/>
    <path fill="#c8372d" d="M-21-20L-16-44H16L21-20z"/>
    <path fill="#f5bd42" d="M-42-52H42v9H-42z"/>
    <BothSides>
      <path fill="none" stroke-width="2.5" d="M5-6q5-6 10 0"/>
      <path class="beads" d="M29-36V-8M39-36V-8"/>
    </BothSides>
    <path
      fill="white"
      d="M-76 96a18 18 0 0 1 14-30a24 24 0 0 1 40 4a26 20 0 0 1 44 0a24 24 0 0 1 40-4a18 18 0 0 1 14 30q-76 22-152 0z"
    />
  </g>
}
