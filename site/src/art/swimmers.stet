// The rivals, in the water and on the beach.
import ../rules/rivals { Rival }
import ../rules/zodiac { Animal }
import ./faces { Face, coat }
import ./svg { BothSides, move_to }

// A rival's position is that of its chin, so that it's seen to touch the shore when it's counted.
pub view Swimmer(rival: Rival, place: Int?) {
  <g class="rival is-{rival.animal.name}" transform={move_to(rival.at)} fill={coat(rival.animal)}>
    <g class="figure" class.ashore={place is not none}>
      if place is none {
        <Afloat animal={rival.animal}/>
      } else {
        <Seated has_feet={rival.animal != :snake}/>
      }
      <g class="bob" style.animation-delay="{Int(rival.animal) * -170}ms">
        <Face animal={rival.animal}/>
      </g>
      if place is some(number) { <g transform="translate(0 64)"><Medal place={number}/></g> }
    </g>
  </g>
}

// `place` counts from 0.
view Medal(place: Int) {
  <circle class="medal" r="18"/>
  <text y="7">"{place + 1}"</text>
}

view Seated(has_feet: Bool) {
  if has_feet {
    <BothSides><ellipse cx="24" cy="84" rx="15" ry="9"/></BothSides>
  }
  <ellipse cy="52" rx="32" ry="36"/>
}

// As in the tale, the dragon flies, the rabbit finds a log, and three others take to rafts.
view Afloat(animal: Animal) {
  if animal != :dragon {
    <BothSides><path class="wake" d="M14 42Q62 24 72-120"/></BothSides>
  }
  match animal {
    :dragon => {
      <Coils color={coat(animal)} width={34} has_tuft={true}/>
      <path
        class="cloud"
        d="M-52 44a17 17 0 0 1 14-26a20 20 0 0 1 36 2a20 20 0 0 1 38-2a17 17 0 0 1 16 26q-52 22-104 0"
      />
    }
    :snake => <Coils color={coat(animal)} width={16}/>
    :rabbit => <Logs offsets={[0]}/>
    :goat | :monkey | :rooster => <Logs offsets={[-30, 30, 0]}/>
    else => <Paddling animal={animal}/>
  }
}

view Paddling(animal: Animal) {
  <ellipse class="foam" cy="-32" rx="48" ry="76"/>
  <path d="M-5-88Q-12-112 8-128Q2-108 6-88z"/>
  <ellipse cy="-44" rx="31" ry="52"/>
  if animal == :tiger {
    <path fill="none" stroke-width="5" d="M-16-78Q0-86 16-78M-22-62Q0-70 22-62M-22-46Q0-54 22-46"/>
  }
}

view Logs(offsets: [Int]) {
  for x in offsets {
    <rect fill="#b98b4e" x={x - 16} y={x.abs() / 3 - 104} width="32" height="150" rx="12"/>
  }
  <ellipse cy="-34" rx="26" ry="36"/>
}

const coils = "M0 0C50-50-46-70-14-118S30-170 0-200"

view Coils(color: Literal, width: Int, has_tuft: Bool = false) {
  <g class="coils" fill="none">
    <path d={coils} stroke-width={width + 6}/>
    <path d={coils} stroke-width={width} stroke={color}/>
    <path d={coils} stroke-width={width / 3} stroke="#ffd98a" stroke-dasharray="1 18"/>
    if has_tuft {
      <path fill="#2fa58c" d="M14-186L10-232L-4-218L-30-234L-20-204L-34-194L-8-182z"/>
    }
  </g>
}
