// The game counts time in ticks, so a night goes the same way on any machine.

pub const ticks_per_second = 40
pub const tick_length = 25ms

expect tick_length * ticks_per_second == 1s
