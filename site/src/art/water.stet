// The river's surface, and what lies in it.
import ../rules/river { Feature, half_width, meal_ms, shore_y }
import ./svg { move_to }

pub view Surface() {
  <pattern id="ripples" width="260" height="200" patternUnits="userSpaceOnUse">
    <path
      class="ripple"
      d="M14 50q18-24 36 0q18-24 36 0M32 32q18-22 36 0M150 150q18-24 36 0q18-24 36 0M170 56h34m10 0h10M40 156h24"
    />
  </pattern>
  <rect x="-3000" y="-400" width="6000" height={shore_y + 500.0} fill="url(#ripples)"/>
  for side in [-1, 1] {
    <path class="rope" d="M{F64(side) * (half_width + 135.0)} -400V{shore_y}"/>
    <path class="floats" d="M{F64(side) * (half_width + 135.0)} -400V{shore_y}"/>
  }
}

pub view InTheWater(feature: Feature) {
  <g class="feature is-{feature.kind.name}" transform={move_to(feature.at)}>
    match feature.kind {
      :reeds => <Reeds share_left={1.0 - F64(feature.grazed_ms) / F64(meal_ms)}/>
      :eddy => <Eddy/>
      :swift => <SwiftWater/>
    }
  </g>
}

const stalks = [(-22, -22), (26, -18), (-54, 4), (56, 8), (2, 10), (-28, 36), (30, 38)]

view Reeds(share_left: F64) {
  <ellipse class="shallows" cy="12" rx="88" ry="54"/>
  for i, (x, y) in stalks key i {
    <g transform="translate({x} {y}) rotate({x / 5}) scale({0.3 + 0.7 * share_left})">
      <ellipse class="ring" rx="13" ry="4"/>
      <g class="stalk" style.animation-delay="{i * -400}ms">
        <path fill="#7fbf45" d="M0 0Q-6-34-26-50Q-18-22 0 0Q8-30 24-42Q18-16 0 0"/>
        <path d="M0 0V-84"/>
        <rect x="-5" y="-76" width="10" height="28" rx="5" fill="#b9722f" stroke="#5b3417"/>
      </g>
    </g>
  }
}

view Eddy() {
  for radius in [110, 76, 42, 18] { <circle class="depth" r={radius}/> }
  <g class="whirl">
    for angle in [0, 90, 180, 270] {
      <path
        transform="rotate({angle})"
        d="M6 4C30 12 34-26 6-42C-30-60-84-32-98 24C-94-40-34-72 10-50C44-30 34 20 6 4"
      />
    }
  </g>
}

view SwiftWater() {
  <ellipse class="glow" rx="95" ry="270"/>
  <ellipse class="glow" rx="66" ry="235"/>
  <path class="streaks" d="M-72-130V130M-46-210V210M46-190V210M72-110V130"/>
  for i in 0..5 {
    <path
      class="chevron"
      style.animation-delay="{i * 150 - 900}ms"
      d="M-24 {i * 76 - 164}l24 24l24-24"
    />
  }
}

// The crest is one scallop, repeated until it's wider than any window.
const crest = "M-3000 0" + "q10-30 44-28q26 2 26 20q-14-10-22 0q14 18 52 8".repeat(60)

pub view RollingWave(y: F64) {
  <g class="wave" transform="translate(0 {y.to_fixed(1)})">
    <path class="wash" d="{crest}v96H-3000z"/>
    <path class="swell" d="{crest}v52H-3000z"/>
    <path class="crest" d={crest}/>
    <path class="crest second" transform="translate(50 62)" d={crest}/>
    <path class="crest third" transform="translate(0 104)" d={crest}/>
  </g>
}
