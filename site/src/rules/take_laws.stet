// What the claims in take.stet mean, and what's proved from them. None of this runs in the page.
part of take

// A tick settles every contact, and then moves each coin on. It does nothing else.
spec fn is_one_tick_on(before: [Coin], after: [Coin]) -> Bool {
  settled = after_contacts(before)
  is_settled(before, settled)
    and after.size == settled.size
    and every i, coin in settled { after[i] == advanced(coin) }
}

// These two are for claims, which can't make a call that edits.
fn after_contacts(coins: [Coin]) -> List<Coin> {
  var settled = coins.list()
  _ = settle_contacts(edit settled)
  settled
}

fn advanced(take coin: Coin) -> Coin {
  coin.advance()
  coin
}

// From one tick to the next, each spinning coin's wobble falls, the others stay where they are, and
// the drum gains no energy.
spec fn runs_down(before: [Coin], after: [Coin]) -> Bool {
  after.size == before.size
    and total_energy(after) <= total_energy(before)
    and every i, coin in before { follows(coin, after[i]) }
}

spec fn follows(before: Coin, after: Coin) -> Bool {
  after.kind == before.kind
    and after.wait == max(before.wait - 1, 0)
    and if before.is_spinning() {
      after.wobble < before.wobble and (after.is_flat() or rolls_with_wobble(before, after))
    } else {
      after.wobble == before.wobble and after.position == before.position
    }
}

// The rim rolls at a rate between those for the wobble that the coin had, and for what it has left.
spec fn rolls_with_wobble(before: Coin, after: Coin) -> Bool {
  roll = after.phase.abs() - before.phase.abs()
  0 < whirl(before.kind, before.tilt()) <= roll <= whirl(after.kind, after.tilt())
}

// How far round its rim a coin rolls in a tick, which is what its rattle is made from.
spec fn Take.roll_in(self, coin: Int, tick: Int) -> Int {
  require 0 <= coin < @tosses.size and 0 <= tick < @frames.size - 1

  @frames[tick + 1][coin].phase.abs() - @frames[tick][coin].phase.abs()
}

// A rim never stalls or slows, whatever knocks it. Its last tick is left out, since a blow may fell
// it before it has rolled at all.
pub proof fn rattle_never_slows(run: Take, coin: Int, tick: Int) {
  require 0 <= coin < run.tosses.size
  require run.tosses[coin].landing <= tick and tick + 2 < run.endings[coin]
  claim 0 < run.roll_in(coin, tick) <= run.roll_in(coin, tick + 1)

  prove follows(run.frames[tick][coin], run.frames[tick + 1][coin])
  prove follows(run.frames[tick + 1][coin], run.frames[tick + 2][coin])
  prove run.frames[tick + 2][coin].is_spinning()  // So it rolled in both ticks.
}

// A coin whose lane has no knock ends just as it would alone.
pub proof fn unknocked_ends_as_alone(run: Take, coin: Int) {
  require 0 <= coin < run.tosses.size and run.knocks_on(coin, run.last_tick()).is_empty()
  claim run.endings[coin] == Take([run.tosses[coin]]).endings[0]

  spec alone = Take([run.tosses[coin]])
  goes_as_alone(run, coin, alone, min(run.endings[coin], alone.endings[0]))
}

proof fn goes_as_alone(run: Take, coin: Int, alone: Take, tick: Int) {
  require 0 <= coin < run.tosses.size and run.knocks_on(coin, run.last_tick()).is_empty()
  require alone.tosses == [run.tosses[coin]]
  require 0 <= tick <= min(run.endings[coin], alone.endings[0])
  claim run.frames[tick][coin] == alone.frames[tick][0]

  if tick > 0 {
    goes_as_alone(run, coin, alone, tick - 1)
    prove every other in 0..run.tosses.size {
      other == coin or not are_touching(run.frames[tick - 1][coin], run.frames[tick - 1][other])
    } by {
      never_touch(run, coin, min(coin, other), max(coin, other), tick - 1)
    }

    only_advances(run, coin, tick)
    only_advances(alone, 0, tick)
  }
}

// Any touch goes back to a beginning, which would have been a knock.
proof fn never_touch(run: Take, coin: Int, first: Int, second: Int, tick: Int) {
  require 0 <= coin < run.tosses.size and run.knocks_on(coin, run.last_tick()).is_empty()
  require (coin == first or coin == second) and tick < run.endings[coin]
  claim not touch_in(run.frames, tick, first, second)

  if tick >= 0 {
    never_touch(run, coin, first, second, tick - 1)
    prove not has_knock(run.knocks, tick + 1, first, second)
  }
}

proof fn only_advances(run: Take, coin: Int, tick: Int) {
  require 0 <= coin < run.tosses.size and 0 < tick < run.frames.size
  require not is_touched(run.frames[tick - 1], coin)
  claim run.frames[tick][coin] == advanced(run.frames[tick - 1][coin])

  prove is_one_tick_on(run.frames[tick - 1], run.frames[tick])
}

// Each tick takes at least 1 from a coin's wait or its wobble, so no take has this many frames.
const never_reached = 2 * full_wobble(:thaler)

// These coins, which are in the last of so many frames, will be down before frame `never_reached`.
spec fn will_all_fall(coins: [Coin], frame_count: Int) -> Bool {
  every coin in coins {
    coin.is_flat() or frame_count + coin.wait + coin.wobble <= never_reached
  }
}

// The first frame has the coins as they were tossed, and each other is a tick on from the last.
spec fn follow_from(frames: [List<Coin>], tosses: [Toss]) -> Bool {
  (every i, toss in tosses { frames[0][i] == Coin(toss) })
    and (every tick in 1..frames.size { runs_down(frames[tick - 1], frames[tick]) })
    and every tick in 1..frames.size { is_one_tick_on(frames[tick - 1], frames[tick]) }
}

// Each coin spins from its landing until its ending, which is the next tick if it has yet to fall.
spec fn are_endings_so_far(endings: [Int], frames: [List<Coin>], tosses: [Toss]) -> Bool {
  (every i, coin in frames[frames.size - 1] {
    coin.wait == max(tosses[i].landing - (frames.size - 1), 0)
      and (if coin.is_flat() {
        tosses[i].landing < endings[i] < frames.size
      } else {
        endings[i] == frames.size
      })
  })
    and every i, toss in tosses {
      every tick, frame in frames {
        frame[i].is_spinning() == (toss.landing <= tick < endings[i])
      }
    }
}

proof fn slowed_and_advanced(before: Coin, slowed: Coin, after: Coin) {
  require is_only_slowed(before, slowed) and after == advanced(slowed)
  claim follows(before, after)

  // The rim rolled at the rate for the wobble that it had in between.
  rattle_only_rises(before, slowed)
  rattle_only_rises(slowed, after)
}
