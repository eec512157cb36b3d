// Turns matched endings into points and stars.
import ./matching { Ending }
import ./meter { ms_per_beat, ms_per_tick, tick_of }

// An ending this near its beat can't be told from one that's exactly on it.
pub const on_beat_ms = 50

pub type Points = Int where 0 <= it <= 100

pub const star_points = [60, 80, 95]

// How long after its beat an ending came. It's negative for one that was early.
pub fn lateness_ms(ending: Ending) -> Int? {
  // A tick is 5 ms, and at 80 to the minute a beat is 750.
  claim if ending.beat is some(beat) {
    result is some(ms) and ms == 5 * ending.tick - 750 * beat
  } else {
    result is none
  }

  (ending.tick - tick_of(try ending.beat)) * ms_per_tick
}

// Points fall evenly from 100 on the beat to 0 a whole beat away.
pub fn points_for(miss_ms: Int) -> Points {
  claim (result == 100) == (miss_ms.abs() <= 50)
  claim if miss_ms.abs() >= 750 { result == 0 }

  (100 * (ms_per_beat - miss_ms.abs()) / (ms_per_beat - on_beat_ms)).clamp(0, 100)
}

pub proof fn nearer_never_scores_less(near_ms: Int, far_ms: Int) {
  require near_ms.abs() <= far_ms.abs()
  claim points_for(near_ms) >= points_for(far_ms)
}

pub fn points_of(ending: Ending) -> Points {
  claim (result == 100)
    == (ending.beat is some(beat) and (5 * ending.tick - 750 * beat).abs() <= 50)
  claim if lateness_ms(ending) is some(ms) { result == points_for(ms) } else { result == 0 }

  points_for(lateness_ms(ending) else return 0)
}

// The average, in which a beat with no coin, or a coin with no beat, counts as 0.
pub fn total(endings: [Ending], target_count: Size) -> Points {
  claim (result == 100)
    == (endings.size >= max(target_count, 1)
      and every ending in endings { points_of(ending) == 100 })

  endings.sum(ending => Int(points_of(ending))) / max(max(endings.size, target_count), 1)
}

pub fn stars(points: Points) -> Int { star_points.count(needed => points >= needed) }
