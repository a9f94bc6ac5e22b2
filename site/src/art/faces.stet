// The twelve faces. Each is drawn around the origin, and fits in a circle whose radius is about 55.
import ../rules/mind { Wish }
import ../rules/zodiac { Animal }
import ./ox_figure
import ./svg { BothSides }

pub table coat(animal: Animal) -> Literal {
  :rat     => "#d9d6e2"
  :ox      => "#a06a45"
  :tiger   => "#f59a30"
  :rabbit  => "#fffaf2"
  :dragon  => "#e04b3a"
  :snake   => "#86c654"
  :horse   => "#c98348"
  :goat    => "#efe5d0"
  :monkey  => "#96603c"
  :rooster => "#fff1cf"
  :dog     => "#e8b86d"
  :pig     => "#f8b4b4"
}

// A face as a picture of its own, for use among text.
pub view Portrait(animal: Animal) {
  <svg class="portrait" viewBox="-58 -62 116 116" aria-hidden="true"><Face animal={animal}/></svg>
}

pub view Face(animal: Animal) {
  <g class="face of-{animal.name}" fill={coat(animal)}>
    match animal {
      :rat => <Rat/>
      :ox => <Ox/>
      :tiger => <Tiger/>
      :rabbit => <Rabbit/>
      :dragon => <Dragon/>
      :snake => <Snake/>
      :horse => <Horse/>
      :goat => <Goat/>
      :monkey => <Monkey/>
      :rooster => <Rooster/>
      :dog => <Dog/>
      :pig => <Pig/>
    }
  </g>
}

view Eyes(x: Int = 13, y: Int = -3) {
  <BothSides><circle class="ink" cx={x} cy={y} r="4.5"/></BothSides>
  for center in [-x, x] {
    <circle fill="white" stroke="none" cx={center - 1} cy={y - 2} r="1.5"/>
  }
}

view Rat() {
  <BothSides>
    <circle cx="29" cy="-24" r="20"/>
    <circle class="pink" cx="29" cy="-24" r="12"/>
  </BothSides>
  <path d="M0-26C36-26 38 8 18 24Q0 42-18 24C-38 8-36-26 0-26z"/>
  <Eyes y={0}/>
  <path fill="white" stroke-width="2" d="M-5 28h10v10h-10z"/>
  <ellipse fill="#f08a94" cy="21" rx="7" ry="6"/>
  <BothSides><path class="fine" d="M16 16l27-4M15 22l26 6"/></BothSides>
}

view Ox() {
  <g transform="translate(0 -12) scale(0.47)">
    <ox_figure.Ears/>
    <ox_figure.Head gaze={Wish { urge: :shore }}/>
  </g>
}

view Tiger() {
  <BothSides>
    <circle cx="27" cy="-27" r="12"/>
    <circle class="cream" cx="27" cy="-27" r="6"/>
  </BothSides>
  <ellipse rx="39" ry="33"/>
  <ellipse class="cream" cy="17" rx="20" ry="13"/>
  <path class="line" d="M-9-26H9M-7-19H7M-10-12H10M0-26V-12"/>
  <BothSides><path class="ink" d="M38-9L24-3L39 0M38 7L25 11L35 16"/></BothSides>
  <Eyes x={16}/>
  <Snout/>
}

view Snout() {
  <path fill="#33201c" d="M-5 9H5L0 14z"/>
  <path class="fine" d="M-10 20Q-3 25 0 15Q3 25 10 20"/>
}

view Rabbit() {
  <BothSides>
    <path d="M4-20C0-70 40-72 22-16z"/>
    <path class="pink" d="M11-24C9-56 27-58 18-22z"/>
  </BothSides>
  <ellipse cy="6" rx="33" ry="29"/>
  <BothSides><circle class="pink" cx="22" cy="14" r="5"/></BothSides>
  <Eyes y={1}/>
  <path fill="white" stroke-width="2" d="M-4 21h8v8h-8z"/>
  <Snout/>
}

view Dragon() {
  <BothSides>
    <path fill="#f5bd42" d="M8-26L16-54L23-52L21-43L32-47L34-40L20-34L19-22z"/>
    <path fill="#2fa58c" d="M24-22L46-24L37-10L50-2L35 5L42 18L20 16z"/>
  </BothSides>
  <ellipse cy="-4" rx="30" ry="27"/>
  <rect fill="#ffd98a" x="-23" y="5" width="46" height="29" rx="14"/>
  <BothSides>
    <circle class="ink" cx="8" cy="14" r="2.5"/>
    <path fill="none" stroke="#f5bd42" d="M7-15L21-20M22 20Q40 18 38 32T52 40"/>
  </BothSides>
  <path class="fine" d="M-12 23Q0 30 12 23"/>
  <Eyes y={-7}/>
}

view Snake() {
  <ellipse cy="26" rx="37" ry="14"/>
  <ellipse fill="#d9e98a" cy="14" rx="24" ry="12"/>
  <path d="M0-40C40-40 42 0 0 12C-42 0-40-40 0-40z"/>
  <path fill="#3f8f3c" stroke="none" d="M0-37l8 8l-8 8l-8-8z"/>
  <path fill="none" stroke="#d8412f" d="M0 3V20l-5 7M0 20l5 7"/>
  <path class="fine" d="M-13-3Q0 7 13-3"/>
  <Eyes x={15} y={-16}/>
}

view Horse() {
  <BothSides><path d="M10-32Q14-50 25-53Q31-38 23-24z"/></BothSides>
  <path fill="#4a2c20" d="M14-34Q46-20 36 24L16 12z"/>
  <path d="M0-38C36-38 28 0 20 24H-20C-28 0-36-38 0-38z"/>
  <path class="cream" d="M0-28L7-12L4 14H-4L-7-12z"/>
  <path fill="#4a2c20" d="M-13-35Q0-54 14-35Q8-18-8-20Q-2-28-13-35z"/>
  <ellipse fill="#f0cfae" cy="27" rx="22" ry="16"/>
  <BothSides><circle class="ink" cx="9" cy="24" r="3"/></BothSides>
  <path class="fine" d="M-7 34Q0 38 7 34"/>
  <Eyes x={15} y={-9}/>
}

view Goat() {
  <BothSides>
    <path fill="#c9a262" d="M6-27C10-58 46-56 45-30C36-44 22-40 20-22z"/>
    <path d="M22-16Q44-16 49 2Q30 6 22-4z"/>
  </BothSides>
  <path fill="white" d="M-10 28Q-8 44 0 51Q8 44 10 28z"/>
  <path d="M0-30C38-30 28 34 0 34S-38-30 0-30z"/>
  <Eyes y={-6}/>
  <Snout/>
}

view Monkey() {
  <BothSides>
    <circle cx="36" r="13"/>
    <circle fill="#f8d3ae" stroke="none" cx="38" r="7"/>
  </BothSides>
  <path d="M-8-30L-2-44L3-36L11-42L10-30z"/>
  <circle r="34"/>
  <path
    fill="#f8d3ae"
    stroke="none"
    d="M0-14C14-32 36-10 21 6C32 36-32 36-21 6C-36-10-14-32 0-14z"
  />
  <path class="line" d="M-12 16Q0 27 12 16M-3 7v1M3 7v1"/>
  <Eyes x={12} y={-5}/>
}

view Rooster() {
  <path fill="#dd3b30" d="M-14-24C-32-44-12-52-8-40C-10-62 14-62 9-40C18-54 32-40 14-24z"/>
  <path fill="#e8923a" d="M-28 6L-38 34L-20 30L-14 44L0 34L14 44L20 30L38 34L28 6z"/>
  <circle r="30"/>
  <BothSides><path fill="#dd3b30" d="M0 14C16 18 12 44 0 32z"/></BothSides>
  <path fill="#f5bd42" d="M0 0L11 8L0 20L-11 8z"/>
  <Eyes x={15} y={-6}/>
}

view Dog() {
  <ellipse rx="33" ry="32"/>
  <path class="cream" d="M-4-29H4L7 2C30 12 18 30 0 30S-30 12-7 2z"/>
  <BothSides><path fill="#7b4a2b" d="M18-29C46-38 54 8 40 14C28 14 28-14 18-29z"/></BothSides>
  <path fill="#f0707c" stroke-width="2" d="M-6 21V31a6 6 0 0 0 12 0V21z"/>
  <Eyes x={15} y={-6}/>
  <Snout/>
}

view Pig() {
  <BothSides><path fill="#f2949c" d="M12-28Q28-46 42-38Q44-22 32-12z"/></BothSides>
  <ellipse cy="2" rx="38" ry="33"/>
  <ellipse fill="#f2949c" cy="11" rx="16" ry="11"/>
  <BothSides><ellipse class="ink" cx="6" cy="11" rx="2.5" ry="4"/></BothSides>
  <path class="fine" d="M-7 27Q0 30 7 27"/>
  <Eyes x={18} y={-6}/>
}
