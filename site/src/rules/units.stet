// The measures that all the rules share.

// The race moves in ticks of this many milliseconds, so it runs the same at any frame rate.
pub const tick_ms = 5

// How hard something pulls on the ox's mind.
pub type Strength = Int where 0 <= it <= 100

// How far something goes in one tick, given how far it goes in a second.
pub fn per_tick(per_second: F64) -> F64 { per_second * F64(tick_ms) / 1000.0 }
