// The state of the game, and the loop that moves it on.
import ./rules/race { Race }
import ./rules/river { Crossing }
import ./rules/units { tick_ms }

pub type Phase = waiting | racing

pub var phase = Phase.waiting
pub var race = new_race(:dawn)

fn new_race(crossing: Crossing) -> Race { Race(crossing, Random.below(1_000_000_000)) }

pub fn start() { @phase = :racing }

task run_race {
  run while @phase == :racing

  var last_frame = await Window.next_frame(), owed_ms = 0.0
  loop {
    now = await Window.next_frame()

    // A long gap between frames counts as a short one, so that a stall can't lose the race.
    owed_ms += min(now - last_frame, 100.0)
    last_frame = now
    while owed_ms >= F64(tick_ms) {
      owed_ms -= F64(tick_ms)
      _ = @race.tick()
    }
  }
}
