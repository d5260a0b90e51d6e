// The units of the simulation. All of it is in whole numbers, so that energy adds up exactly.

// The height of one floor of the wall. Heights are measured up from the bed at rest.
pub const one_floor = 1_000_000

pub const top_floor = 7

// A row of windows. The sills of floor n are n floors above the bed.
pub type Floor = Int where 1 <= it <= top_floor

pub const ticks_per_second = 200

// At full speed, the screen is drawn and the keys are read once in this many ticks.
pub const ticks_per_frame = ticks_per_second / 50

// The time that one cell of a lane stands for. The hints are timed by it too.
pub const ticks_per_lane_cell = ticks_per_second * 3 / 50

// What the clock reads, in tenths of a second. This rounds up, so a time that reads as par has made
// par, and a countdown that reads 0:00.0 is over.
pub fn clock_tenths(ticks: Int) -> Int { ticks.ceil_div(ticks_per_second / 10) }

// The speed that a falling acrobat gains in each tick. A fall of two floors takes one second.
pub const gravity = 100
