// What counts as a knock: each blow, and each touch that begins with no blow.
import ./coin { Coin }
import ./contact { Blow, are_touching, meeting_place }
import ./vector { Vector }

// Coins that are already parting as they begin to touch only graze, as when one lands on another
// that's rolling away. That still costs them both.
pub type Impact = blow(speed: Int) | graze

// Two coins met, which are given by their places in the take. `tick` is the first that shows what
// that did, so they touched in the frame before.
pub data Knock { tick: Int, first: Int, second: Int, place: Vector, impact: Impact }

pub fn Knock.involves(self, coin: Int) -> Bool { @first == coin or @second == coin }

// Adds the knocks of the tick that comes after these frames, in which the coins traded these blows.
pub fn add_knocks(edit knocks: List<Knock>, frames: [List<Coin>], blows: [Blow]) {
  proved require frames.size > 0 and every frame in frames { frame.size == frames[0].size }
  claim has_each_meeting(frames, knocks, frames.size)
  claim every knock in old knocks { knocks.has(knock) }
  claim terminates
  claim never panics

  (tick, coins) = (frames.size, frames[frames.size - 1])
  for blow in blows {
    (first, second, place) = (blow.first, blow.second, blow.place)
    knocks.push(Knock { tick, first, second, place, impact: :blow(blow.speed) })
  }

  for second, b in coins {
    for first in 0..second {
      invariant every earlier in 0..first {
        has_knock_if_met(frames, knocks, tick, earlier, second)
      }

      a = coins[first]
      if not are_touching(a, b) { continue }
      if tick > 1 and are_touching(frames[tick - 2][first], frames[tick - 2][second]) { continue }
      is_blow =
        knocks.any(knock => knock.tick == tick and knock.first == first and knock.second == second)
      if not is_blow {
        knocks.push(Knock { tick, first, second, place: meeting_place(a, b), impact: :graze })
      }
    }
  }
}

// Any two coins that began to touch in the frame before this tick have a knock at it.
pub spec fn has_each_meeting(frames: [List<Coin>], knocks: [Knock], tick: Int) -> Bool {
  require 0 < tick <= frames.size

  every second in 0..frames[tick - 1].size {
    every first in 0..second { has_knock_if_met(frames, knocks, tick, first, second) }
  }
}

// That's so of these two.
spec fn has_knock_if_met(
  frames: [List<Coin>],
  knocks: [Knock],
  tick: Int,
  first: Int,
  second: Int,
) -> Bool {
  if touch_in(frames, tick - 1, first, second) and not touch_in(frames, tick - 2, first, second) {
    has_knock(knocks, tick, first, second)
  }
}

pub spec fn touch_in(frames: [List<Coin>], tick: Int, first: Int, second: Int) -> Bool {
  0 <= tick < frames.size
    and 0 <= first < second < frames[tick].size
    and are_touching(frames[tick][first], frames[tick][second])
}

pub spec fn has_knock(knocks: [Knock], tick: Int, first: Int, second: Int) -> Bool {
  any knock in knocks {
    knock.tick == tick and knock.first == first and knock.second == second
  }
}
