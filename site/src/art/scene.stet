// The race as the player sees it, from a camera that follows the ox.
import ../rules/ox { Ox }
import ../rules/point { Point }
import ../rules/race { Event, Race }
import ../rules/rider { Perch }
import ../rules/river { shore_y }
import ../rules/savouring { has_eyes_shut, is_savouring }
import ../rules/tricks { Trick }
import ./banks
import ./fruit
import ./ox_figure
import ./rat_figure { LandingRing, RatFigure }
import ./svg { BothSides, move_to }
import ./swimmers { Swimmer }
import ./thoughts { Thought }
import ./water

// The view box is the least that's shown, and reaches just past the ring of the longest leap. A
// wider or taller window shows more river around it.
pub view Scene(race: Race, news: Event?, on.touch: Trick) {
  live top = min(race.ox.at.y - 350.0, shore_y - 580.0)
  live rat_at = race.rat.position(race.ox)

  fn is_in_view(y: F64) -> Bool { @top - 300.0 < y < @top + 1_500.0 }

  <svg
    class="scene"
    viewBox="-310 0 620 930"
    preserveAspectRatio="xMidYMin meet"
    role="img"
    aria-label="The river"
  >
    <g transform={move_to(Point { x: -race.ox.at.x, y: -@top })}>
      <water.Surface/>
      for feature in race.river.features {
        if is_in_view(feature.at.y) { <water.InTheWater feature={feature}/> }
      }
      if is_in_view(-200.0) { <banks.NearBank/> }
      if is_in_view(shore_y) { <banks.FarBank ox_x={race.ox.at.x}/> }
      for rival in race.rivals {
        if is_in_view(rival.at.y) {
          <Swimmer rival={rival} place={race.arrivals.place_of(rival.animal)}/>
        }
      }
      <g>
        for peach in race.peaches.list {
          if peach.state == :afloat and is_in_view(peach.at.y) {
            <fruit.FloatingPeach at={peach.at}/>
          }
        }
      </g>
      <g transform={pose(race.ox)}>
        <ox_figure.LowParts is_dashing={race.ox.mind.following.urge is :dash | :chase}/>
      </g>
      for wave in race.river.waves {
        if is_in_view(wave.y) { <water.RollingWave y={wave.y}/> }
      }
      <g class="ox" transform={pose(race.ox)}>
        <ox_figure.HighParts
          gaze={race.ox.mind.gaze}
          mouthful={mouthful(race)}
          has_eyes_shut={has_eyes_shut(race)}
        />
      </g>
      if race.peaches.is_one_dangling() { <g transform={pose(race.ox)}><fruit.DanglingPeach/></g> }
      if not race.ox.is_ashore() {
        <Thinking ox={race.ox} is_unimpressed={news is some(:ignored(_))}/>
      }
      if race.possible_leap() is some(leap) { <LandingRing leap={leap}/> }
      <RatFigure
        rat={race.rat}
        at={@rat_at}
        peaches={race.peaches.carried()}
        is_working={news is some(:heeded(_) | :ignored(_))}
      />
      <fruit.Spill peaches={race.peaches.list} clock_ms={race.clock_ms} rat_at={@rat_at}/>
      <TouchSpots ox={race.ox} on.touch={on.touch(value)}/>
    </g>
  </svg>
}

// A peach comes first, or one that he's fed at the reeds would seem to vanish.
fn mouthful(race: Race) -> ox_figure.Mouthful {
  if is_savouring(race) { return :peach }
  if race.ox.is_eating(race.river) { :reeds } else { :nothing }
}

// Each part has a circle that's wide enough for a finger. The horns and the tail reach beyond
// theirs, and the horns lie over the ears', so those two also have shapes on top.
view TouchSpots(ox: Ox, on.touch: Trick) {
  fn touch(event: PointerEvent, trick: Trick) {
    if event.button == 0 { on.touch(trick) }
  }

  for perch in Perch.all {
    <circle
      class="spot at-{perch.name}"
      r="52"
      transform={move_to(ox.point_on_body(perch.spot))}
      on.pointerdown={touch(event, perch.trick)}
    />
  }
  <g class="spot" transform={pose(ox)}>
    <BothSides>
      <path d="M0-72L{ox_figure.under_horn}H0z" on.pointerdown={touch(event, :horns)}/>
    </BothSides>
    <circle cy="-280" r="40" on.pointerdown={touch(event, :tail)}/>
  </g>
}

// Getting across is his usual thought, and isn't worth a bubble.
view Thinking(ox: Ox, is_unimpressed: Bool) {
  if is_unimpressed or ox.mind.gaze.urge != :shore {
    <Thought
      at={ox.point_on_body(Point { x: 185.0, y: -95.0 })}
      wish={ox.mind.gaze}
      is_unimpressed={is_unimpressed}
    />
  }
}

// He swims down the screen, so a turn to the right is counterclockwise.
fn pose(ox: Ox) -> Text { "{move_to(ox.at)} rotate({(-ox.angle()).to_fixed(1)})" }
