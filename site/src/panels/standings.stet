// The rat's place and time, and a small map of how far he and the leading rival have come.
import ../art/faces { Portrait }
import ../rules/race { Race }
import ../words { ordinal, seconds }

pub view Standings(race: Race) {
  live place = race.standings().find(:rat) else panic("the rat is always in the race")
  live time_ms = race.arrivals.list.get(@place)?.at_ms else race.clock_ms

  <section class="standings" aria-label="Standings">
    <p class="paper">
      <strong class="place">{ordinal(@place)}</strong>
      <span class="clock">{seconds(@time_ms)}</span>
    </p>
    <div class="course">
      for animal in [race.leading_rival(), :rat] {
        <div
          class="marker of-{animal.name}"
          style.top="{(race.progress(animal) * 100.0).round_to(1)}%"
        >
          <Portrait animal={animal}/>
        </div>
      }
    </div>
  </section>
}
