// The state of the game, and the loop that moves it on.
import storage
import ./rules/race { Event, Race }
import ./rules/records { Finish, Records, rats_finish }
import ./rules/river { Crossing }
import ./rules/tricks { Trick }
import ./rules/units { tick_ms }
import ./sound

pub type Phase = waiting | racing | paused | finished

pub var phase = Phase.waiting
pub var race = new_race(:dawn)

pub live calendar = @race.arrivals.calendar()

live saved = storage.slot("records", Records {})

pub fn best(crossing: Crossing) -> Finish? { @saved.value.best(crossing) }

// From the moment that the rat is ashore, no way of leaving can lose his result: it's already
// saved, or a better one is, or the player has been told that the browser wouldn't save it.
tested claim if @race.arrivals.place_of(:rat) is some(place) and not @saved.has_failed {
  best(@race.crossing) is some(kept)
    and (kept.place, kept.ms) <= (place, @race.arrivals.list[place].at_ms)
}

// The last trick or soaking of the rat's, and when it was.
var latest: (Event, Int)? = none

// That same event, for as long as it's worth showing.
pub live news: Event? = if @latest is some((event, at_ms)) and @race.clock_ms - at_ms < 1_000 {
  event
} else {
  none
}

fn new_race(crossing: Crossing) -> Race { Race(crossing, Random.below(1_000_000_000)) }

pub fn start() {
  @phase = :racing
  sound.play(:start)
}

pub fn pause() {
  if @phase == :racing { @phase = :paused }
}

task pause_when_away {
  loop {
    await Window.wait_for(["blur", "visibilitychange"])
    pause()
  }
}

pub fn line_up(crossing: Crossing) {
  @race = new_race(crossing)
  @latest = none
  @phase = :waiting
}

pub fn race_again() {
  line_up(@race.crossing)
  start()
}

pub fn send_rat(trick: Trick) {
  if @phase == :racing { @race.send_rat(trick) }
}

pub fn leap() {
  if @phase == :racing and @race.leap() { sound.play(:leap) }
}

fn tick() {
  was_wave_near = @race.is_wave_near()
  for event in @race.tick() {
    if event == :landed(:rat) { save_result() }
    sound.play(sound.tune_for(event))
    if event is not :landed(_) | :picked | :fed { @latest = (event, @race.clock_ms) }
  }

  if @race.is_wave_near() and not was_wave_near { sound.play(:warning) }
}

fn save_result() {
  crossing = @race.crossing
  finish = rats_finish(@race.arrivals) else panic("the rat has landed")
  @saved.change(it => it.enter(crossing, finish))
}

// Once the rat has had a moment to cheer, the stragglers are hurried along.
fn speedup() -> F64 {
  has_cheered =
    @race.arrivals.list.any(it => it.animal == :rat and @race.clock_ms - it.at_ms > 1_500)
  if has_cheered { 8.0 } else { 1.0 }
}

task run_race {
  run while @phase == :racing

  var last_frame = await Window.next_frame(), owed_ms = 0.0
  while not @race.is_over() {
    now = await Window.next_frame()

    // A long gap between frames counts as a short one, so that a stall can't lose the race.
    owed_ms += min(now - last_frame, 100.0) * speedup()
    last_frame = now
    while owed_ms >= F64(tick_ms) {
      owed_ms -= F64(tick_ms)
      tick()
    }
  }

  await sleep(1s)
  @phase = :finished
}
