// The measures that all the rules share.

// The race moves in ticks of this many milliseconds, so it runs the same at any frame rate.
pub const tick_ms = 5

// How hard something pulls on the ox's mind.
pub type Strength = Int where 0 <= it <= 100
