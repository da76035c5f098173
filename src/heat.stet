// Temperature and time, in the units that the cooking rules share.

// Everything cooks in steps of this length.
pub const tick = 40ms
pub const ticks_per_second = 1000 / tick.ms()

pub const degree = 1000
pub const boiling = 100 * degree
pub const hottest = 350 * degree

// The iron's temperature, in thousandths of a degree Celsius.
pub type Heat = Int where boiling <= it <= hottest

// On a medium flame, bare iron is never this cool, unless a dosa has just been on it.
pub const cool_degrees = 200
