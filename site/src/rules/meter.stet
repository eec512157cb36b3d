// Time passes in ticks, counted from the waltz's first beat, which is beat 0.
pub const ms_per_tick = 5
pub const ticks_per_second = 1000 / ms_per_tick

// That makes 80 beats a minute.
pub const ticks_per_beat = 150
pub const ms_per_beat = ticks_per_beat * ms_per_tick
pub const beats_per_bar = 3

// No piece has more than eight bars.
pub const most_beats = 8 * beats_per_bar

pub type Beat = Int where 0 <= it < most_beats

pub fn tick_of(beat: Int) -> Int { beat * ticks_per_beat }
