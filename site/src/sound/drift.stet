// Decides when the sound has to skip, from readings of how late it is. One reading can't be
// trusted, since a device takes its samples in bursts and its reported delay wavers.

// The speaker takes a reading this often.
pub const reading_interval = 20ms

const most_slip_ms = 50
const readings_needed = 9

// The latest readings since the last skip, in milliseconds. Sound that's early is below 0.
pub type Drift { readings: List<Int> }
  claim @readings.size < readings_needed

pub fn Drift.new() -> Drift { Drift { readings: [] } }

// Returns how far to skip ahead, if most of the latest readings agree that it's out of step.
pub fn Drift.add(edit self, late_ms: Int) -> Int? {
  spec latest = old @readings + [late_ms]
  claim (result is not none)
    == (latest.size == 9
      and (latest.count(ms => ms > 50) >= 5 or latest.count(ms => ms < -50) >= 5))

  // It skips by the middle reading, so a stray one can't throw the sound out.
  claim if result is some(skip) {
    latest.count(ms => ms < skip) <= 4 and latest.count(ms => ms > skip) <= 4
  }

  claim @readings == if result is not none { [] } else { latest[max(latest.size - 8, 0)..] }

  @readings.push(late_ms)
  if @readings.size < readings_needed { return none }
  sorted = @readings.sorted()
  middle = sorted[readings_needed / 2]
  proof middle_decides(sorted, middle)
  proof middle_decides(sorted, 50)
  proof middle_decides(sorted, -50)
  if -most_slip_ms <= middle <= most_slip_ms {
    _ = @readings.remove(0)
    return none
  }

  @readings.clear()
  middle
}

// Most of nine sorted readings are past a limit just if the middle one is.
proof fn middle_decides(sorted: [Int], limit: Int) {
  require sorted.size == 9
  require every later in 0..9 {
    every earlier in 0..later { sorted[earlier] <= sorted[later] }
  }

  claim (sorted[4] > limit) == (sorted.count(ms => ms > limit) >= 5)
  claim (sorted[4] < limit) == (sorted.count(ms => ms < limit) >= 5)

  prove sorted == [0, 1, 2, 3, 4, 5, 6, 7, 8].map(i => sorted[i])
}
