// The ox, drawn around the crown of his head. He's in two layers, so that a wave can pass over his
// low parts and under his high ones.
import ../rules/mind { Urge, Wish }
import ./svg { BothSides }

// The edge of a horn that faces the ear, from its tip to its root.
pub const under_horn = "104-72C136-24 100 12 48 14"

pub type Mouthful = nothing | reeds | peach

pub view LowParts(is_dashing: Bool) {
  <g class="hide" class.dashing={is_dashing}>
    <BothSides>
      <path class="wake" d="M30 108Q118 70 128-60T168-300"/>
      <g transform="translate(62 -62)"><path class="leg" d="M0 0l34 8l12-20"/></g>
      <g transform="translate(52 -168)"><path class="leg hind" d="M0 0l32-4l10-24"/></g>
    </BothSides>
    <ellipse class="foam" cy="-108" rx="88" ry="118"/>
    <g transform="translate(0 -205)">
      <g class="tail">
        <path class="wet" d="M-7 0Q-8-30-4-58H4Q8-30 7 0z"/>
        <path fill="#3f2a22" d="M0-50Q-22-66 0-96Q22-66 0-50z"/>
      </g>
    </g>
    <path class="wet" d="M-74-80C-84-170-56-214 0-214S84-170 74-80z"/>
    <path class="lapping" d="M-66-170q12-10 24 0t24 0M20-186q10-8 20 0t18 2"/>
    <Ears/>
  </g>
}

pub view HighParts(gaze: Wish, mouthful: Mouthful, has_eyes_shut: Bool) {
  <g class="hide">
    <path d="M-56 10C-100-30-88-138 0-138S100-30 56 10z"/>
    <path fill="#c8372d" d="M-70-98Q0-132 70-98L79-50Q0-78-79-50z"/>
    <path class="braid" d="M-66-91Q0-122 66-91M-72-61Q0-87 72-61"/>
    <path fill="#f5bd42" stroke="none" d="M0-103l12 12l-12 12l-12-12z"/>
  </g>
  <Head gaze={gaze} mouthful={mouthful} has_eyes_shut={has_eyes_shut}/>
}

pub view Ears() {
  <g class="hide">
    <BothSides>
      <path class="wet" d="M50 14Q90-8 122 24Q90 54 50 36z"/>
      <path fill="#dc9a86" stroke="none" d="M64 22Q88 10 108 25Q88 40 64 31z"/>
    </BothSides>
  </g>
}

pub view Head(gaze: Wish, mouthful: Mouthful = :nothing, has_eyes_shut: Bool = false) {
  <g class="hide">
    <BothSides>
      <path fill="#fbefd0" d="M30-10C70-8 104-24 {under_horn}z"/>
    </BothSides>
    <path d="M0-16C44-16 62 4 60 36Q58 62 40 80H-40Q-58 62-60 36C-62 4-44-16 0-16z"/>
    <path fill="#5d3a29" d="M-26-12Q0-24 26-12Q24 4 13 0Q8 14 0 4Q-8 14-13 0Q-24 4-26-12z"/>
    if has_eyes_shut { <ShutEyes/> } else { <Eyes gaze={gaze}/> }
    <g class.chewing={mouthful != :nothing}>
      if mouthful == :peach {
        <BothSides><circle class="cheek" cx="52" cy="66" r="21"/></BothSides>
      }
      if mouthful == :reeds {
        <path class="mouthful" d="M-66 96L0 88L62 102M-56 108L0 88L68 86"/>
      }
      <ellipse fill="#f0c3a4" cy="78" rx="47" ry="25"/>
      <BothSides><ellipse fill="#6d3f31" stroke="none" cx="19" cy="72" rx="6" ry="7"/></BothSides>
      if mouthful == :peach {
        <JuicySmile/>
      } else {
        <path fill="none" d={expression(gaze.urge).mouth}/>
      }
    </g>
  </g>
}

// The drops are large, so that they still show on a small phone.
view JuicySmile() {
  <path fill="#ff9d3c" d="M-30 84Q0 92 30 84Q0 116-30 84z"/>
  for (x, y) in [(-32, 90), (32, 97)] key x {
    <path
      class="juice"
      transform="translate({x} {y})"
      d="M0 0Q12 17 12 24a12 12 0 0 1-24 0Q-12 17 0 0z"
    />
  }
}

data Expression { pupil: F64, iris: Literal, brow: Literal, mouth: Literal }

table expression(urge: Urge) -> Expression {
  :shore  => Expression { pupil: 7.0, iris: "#7a4a26", brow: "M14 12Q26 7 40 13", mouth: "M-14 89Q0 95 14 89" }
  :reeds  => Expression { pupil: 9.5, iris: "#58b030", brow: "M12 9Q26-2 42 10", mouth: "M-22 86Q0 102 22 86" }
  :eddy   => Expression { pupil: 3.5, iris: "#3f6fd8", brow: "M12 4Q28 6 44 16", mouth: "M-18 92q6-7 12 0t12 0t12 0" }
  :veer   => Expression { pupil: 7.0, iris: "#d8412f", brow: "M13 8Q26 2 41 9", mouth: "M-4 91a4 4 0 1 0 0-1" }
  :steady => Expression { pupil: 7.0, iris: "#d8412f", brow: "M11 16H43", mouth: "M-14 91H14" }
  :dash   => Expression { pupil: 6.0, iris: "#d8412f", brow: "M9 22L44 10", mouth: "M-20 87Q0 106 20 87z" }
  :chase  => Expression { pupil: 11.0, iris: "#ff7088", brow: "M12 6Q26-6 42 6", mouth: "M-24 85Q0 112 24 85z" }
}

view ShutEyes() {
  <BothSides><path class="shut-eye" d="M12 40Q27 14 44 40"/></BothSides>
}

view Eyes(gaze: Wish) {
  live look = expression(gaze.urge)
  live down = if gaze.side == :ahead { 6 } else { 2 }

  <BothSides>
    <circle fill="white" cx="27" cy="34" r="19"/>
    <path class="brow" d={@look.brow}/>
  </BothSides>
  <g class="pupils" transform="translate({gaze.side.sign * 9} {@down})">
    for x in [-27, 27] {
      <circle fill="#1d1210" stroke={@look.iris} stroke-width="4" cx={x} cy="34" r={@look.pupil}/>
      <circle fill="white" stroke="none" cx={x - 2} cy="31" r={@look.pupil / 3.0}/>
    }
  </g>
}
