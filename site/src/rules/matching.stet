// Matches the coins' endings to the target beats.
import ./meter { Beat, ticks_per_beat }

// `coin` is the coin's place in its take. `beat` is none if every target had already been claimed.
pub data Ending { coin: Int, tick: Int, beat: Beat? }

spec fn is_claimed(beat: Beat, endings: [Ending]) -> Bool {
  any ending in endings { ending.beat == some(beat) }
}

spec fn gap(tick: Int, beat: Beat) -> Int { (tick - beat * ticks_per_beat).abs() }

// Halfway between two beats, an ending takes the earlier, which leaves the later for the next coin.
spec fn is_preferred(tick: Int, beat: Beat, other: Beat) -> Bool {
  gap(tick, beat) < gap(tick, other) or (gap(tick, beat) == gap(tick, other) and beat <= other)
}

// The ending has the nearest target that those before it left, or none if they left none.
spec fn is_fair(ending: Ending, earlier: [Ending], targets: [Beat]) -> Bool {
  if ending.beat is some(beat) {
    targets.has(beat) and not is_claimed(beat, earlier) and every other in targets {
      is_claimed(other, earlier) or is_preferred(ending.tick, beat, other)
    }
  } else {
    every target in targets { is_claimed(target, earlier) }
  }
}

// Takes the tick at which each coin ends, and returns the endings in the order that they're heard.
// Of coins that end together, the first in the take chooses first.
pub fn match_endings(ticks: [Int], targets: [Beat]) -> List<Ending> {
  claim is_permutation(result.map(ending => ending.coin), range_list(0, ticks.size))
  claim every ending in result { ending.tick == ticks[ending.coin] }
  claim every i in 1..result.size { result[i - 1].tick <= result[i].tick }
  claim every i in 1..result.size {
    result[i - 1].tick < result[i].tick or result[i - 1].coin < result[i].coin
  }

  claim every i, ending in result { is_fair(ending, result[..i], targets) }

  // No beat is claimed twice.
  claim every later in 0..result.size {
    every earlier in 0..later {
      result[later].beat is none or result[later].beat != result[earlier].beat
    }
  }

  order = List.filled_by(ticks.size, i => Int(i)).sorted_by(i => ticks[i])
  var endings = List<Ending>()
  for at, coin in order {
    invariant endings.map(ending => ending.coin) == order[..at]

    tick = ticks[coin]
    endings.push(Ending { coin, tick, beat: nearest_unclaimed(tick, targets, endings) })
  }

  endings
}

fn nearest_unclaimed(tick: Int, targets: [Beat], earlier: [Ending]) -> Beat? {
  claim is_fair(Ending { coin: 0, tick, beat: result }, earlier, targets)

  unclaimed = targets.filter(beat => not earlier.any(ending => ending.beat == some(beat)))
  unclaimed.min_by(beat => ((tick - beat * ticks_per_beat).abs(), beat))
}
