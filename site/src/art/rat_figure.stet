// The rat, drawn standing on his position.
import math { pi }
import ../rules/point { Point }
import ../rules/rat { Leap, Rat }
import ./faces { Face, coat }
import ./fruit { Fruit }
import ./svg { BothSides, move_to }

type Pose = perched | running | working | clinging | flying | paddling | cheering

fn pose_of(rat: Rat, is_working: Bool) -> Pose {
  match rat {
    :riding(rider) if rider.is_clinging() => :clinging
    :riding(rider) if rider.errand is not none => :running
    :riding(_) => if is_working { :working } else { :perched }
    :leaping(_) => :flying
    :paddling(_) => :paddling
    :ashore(_) => :cheering
  }
}

pub view RatFigure(rat: Rat, at: Point, peaches: Int, is_working: Bool) {
  live pose = pose_of(rat, is_working)
  live height = if rat is :leaping(leap) { (leap.share_flown() * pi).sin() } else { 0.0 }

  <g class="rat is-{@pose.name}" transform={move_to(at)} fill={coat(:rat)}>
    if @pose is :clinging | :paddling {
      <ellipse class="splash" cy="10" rx="44" ry="22"/>
      <g class="body">
        <BothSides><circle class="paw" cx="27" cy="12" r="6"/></BothSides>
        <g transform="scale(0.64)"><Face animal={:rat}/></g>
        <g transform="translate(0 40)"><Armful peaches={peaches}/></g>
      </g>
    } else {
      <ellipse class="shadow" rx="24" ry="8"/>
      <g transform="translate(0 {-40.0 * @height}) scale({1.0 + 0.6 * @height})">
        <Upright peaches={peaches}/>
      </g>
    }
  </g>
}

const tail = "M10-8C44 0 30-34 50-40"

view Upright(peaches: Int) {
  <g class="body">
    <path fill="none" stroke-width="8" d={tail}/>
    <path fill="none" stroke="#f6aab2" stroke-width="4" d={tail}/>
    <ellipse cy="-19" rx="17" ry="20"/>
    <BothSides>
      <ellipse class="paw" cx="11" cy="-1" rx="8" ry="4.5"/>
      <circle class="paw hand" cx="17" cy="-21" r="5"/>
    </BothSides>
    <path fill="#f5bd42" d="M-16-38H16L14-28Q0-20-14-28L-32-22L-30-36z"/>
    <g transform="translate(0 -52) scale(0.64)"><Face animal={:rat}/></g>
    <Armful peaches={peaches}/>
  </g>
}

// There's one for each paw.
view Armful(peaches: Int) {
  for paw in 0..peaches {
    <g class="peach carried" transform="translate({paw * 56 - 28} -18) scale(0.7)"><Fruit/></g>
  }
}

// Where a leap would end if he made it now.
pub view LandingRing(leap: Leap) {
  <g class="landing" class.dry={leap.reaches_shore()} transform={move_to(leap.to)}>
    <path d="M0 {min(leap.from.y - leap.to.y + 115.0, -24.0)}V-24"/>
    <ellipse rx="42" ry="20"/>
    <circle r="3"/>
  </g>
}
