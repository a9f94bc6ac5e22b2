// The new calendar as a wheel, with first place at the top and the rest following clockwise.
import ../rules/calendar { Calendar }
import ../rules/point { Point }
import ../rules/zodiac { first_year }
import ./faces { Face }
import ./svg { move_to }

fn on_wheel(place: Int, radius: F64) -> Point {
  angle = F64(place * 30).to_radians()
  Point { x: radius * angle.sin(), y: -radius * angle.cos() }
}

pub view Wheel(calendar: Calendar) {
  live winner = calendar.places[0].animal

  <svg class="wheel" viewBox="-320 -320 640 640" role="img" aria-label="The new zodiac wheel">
    <circle class="rim" r="316"/>
    for place, arrival in calendar.places {
      <g class="year is-{arrival.animal.name}">
        <g transform="rotate({place * 30})">
          <path class="wedge" d="M0 0L-71.2-265.6A275 275 0 0 1 71.2-265.6z"/>
          <circle class="stud" cx="76.6" cy="-286" r="4"/>

          // The years along the bottom are turned over, so that none is upside down.
          <text y="7" transform="translate(0 -296) rotate({if 3 < place < 9 { 180 } else { 0 }})">
            "{first_year + place}"
          </text>
        </g>
        <g class="seat" transform={move_to(on_wheel(place, 212.0))}>
          <g class="entrance" style.animation-delay="{place * 110}ms">
            <Face animal={arrival.animal}/>
          </g>
        </g>
        <text class="rank" y="7" transform={move_to(on_wheel(place, 140.0))}>"{place + 1}"</text>
      </g>
    }
    <circle class="rim" r="120"/>
    <circle class="braid" r="109"/>
    <g class="winner" transform="translate(0 -16) scale(1.4)"><Face animal={@winner}/></g>
    <text class="title" y="80">"{@winner.title} first"</text>
  </svg>
}
