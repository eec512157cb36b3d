// A take is one whole run of the drum, worked out before it's played. The picture, the sound and
// the score are all read from it, so they can't disagree.
import ./coin { Coin, full_wobble, rattle_only_rises, whirl }
import ./contact {
  Blow, are_touching, is_only_slowed, is_settled, is_touched, settle_contacts, total_energy,
}
import ./knocks { Knock, has_each_meeting, has_knock, knocks_after, touch_in }
import ./toss { Toss }

// Each tick takes at least 1 from a coin's wait or its wobble, so no take has this many frames.
const never_reached = 2 * full_wobble(:thaler)

// There's a frame for each tick, with a coin for each toss. `endings` has the tick at which each
// coin falls flat.
pub type Take {
  pub readonly tosses: List<Toss>,
  pub readonly frames: List<List<Coin>>,
  pub readonly endings: List<Int>,
  pub readonly knocks: List<Knock>,
}
  claim @frames.size > 0 and @endings.size == @tosses.size
  claim every frame in @frames { frame.size == @tosses.size }
  // Each coin rattles from its landing until its ending, and at no other time.
  claim every i, toss in @tosses {
    toss.landing < @endings[i] < @frames.size and every tick, frame in @frames {
      frame[i].is_spinning() == (toss.landing <= tick < @endings[i])
    }
  }
  claim every tick in 1..@frames.size { runs_down(@frames[tick - 1], @frames[tick]) }
  claim every i, toss in @tosses { @frames[0][i] == Coin(toss) }
  claim every tick in 1..@frames.size { is_one_tick_on(@frames[tick - 1], @frames[tick]) }
  // Whenever two coins begin to touch, there's a knock.
  claim every tick in 1..@frames.size { has_each_meeting(@frames, @knocks, tick) }

// A tick settles every contact, and then moves each coin on. It does nothing else.
spec fn is_one_tick_on(before: [Coin], after: [Coin]) -> Bool {
  settled = after_contacts(before)
  is_settled(before, settled)
    and after.size == settled.size
    and every i, coin in settled { after[i] == advanced(coin) }
}

// These two are for claims, which can't make a call that edits.
fn after_contacts(coins: [Coin]) -> List<Coin> {
  var settled = coins.list()
  _ = settle_contacts(edit settled)
  settled
}

fn advanced(take coin: Coin) -> Coin {
  coin.advance()
  coin
}

// From one tick to the next, each spinning coin's wobble falls, the others stay where they are, and
// the drum gains no energy.
spec fn runs_down(before: [Coin], after: [Coin]) -> Bool {
  after.size == before.size
    and total_energy(after) <= total_energy(before)
    and every i, coin in before { follows(coin, after[i]) }
}

spec fn follows(before: Coin, after: Coin) -> Bool {
  after.kind == before.kind
    and after.wait == max(before.wait - 1, 0)
    and if before.is_spinning() {
      after.wobble < before.wobble and (after.is_flat() or rolls_with_wobble(before, after))
    } else {
      after.wobble == before.wobble and after.position == before.position
    }
}

// The rim rolls at a rate between those for the wobble that the coin had, and for what it has left.
spec fn rolls_with_wobble(before: Coin, after: Coin) -> Bool {
  roll = after.phase.abs() - before.phase.abs()
  0 < whirl(before.kind, before.tilt()) <= roll <= whirl(after.kind, after.tilt())
}

// How far round its rim a coin rolls in a tick, which is what its rattle is made from.
spec fn Take.roll_in(self, coin: Int, tick: Int) -> Int {
  require 0 <= coin < @tosses.size and 0 <= tick < @frames.size - 1

  @frames[tick + 1][coin].phase.abs() - @frames[tick][coin].phase.abs()
}

// A rim never stalls or slows, whatever knocks it. Its last tick is left out, since a blow may fell
// it before it has rolled at all.
pub proof fn rattle_never_slows(run: Take, coin: Int, tick: Int) {
  require 0 <= coin < run.tosses.size
  require run.tosses[coin].landing <= tick and tick + 2 < run.endings[coin]
  claim 0 < run.roll_in(coin, tick) <= run.roll_in(coin, tick + 1)

  prove follows(run.frames[tick][coin], run.frames[tick + 1][coin])
  prove follows(run.frames[tick + 1][coin], run.frames[tick + 2][coin])
  prove run.frames[tick + 2][coin].is_spinning()  // So it rolled in both ticks.
}

// A coin whose lane has no knock ends just as it would alone.
pub proof fn unknocked_ends_as_alone(run: Take, coin: Int) {
  require 0 <= coin < run.tosses.size and run.knocks_on(coin, run.last_tick()).is_empty()
  claim run.endings[coin] == Take([run.tosses[coin]]).endings[0]

  spec alone = Take([run.tosses[coin]])
  goes_as_alone(run, coin, alone, min(run.endings[coin], alone.endings[0]))
}

proof fn goes_as_alone(run: Take, coin: Int, alone: Take, tick: Int) {
  require 0 <= coin < run.tosses.size and run.knocks_on(coin, run.last_tick()).is_empty()
  require alone.tosses == [run.tosses[coin]]
  require 0 <= tick <= min(run.endings[coin], alone.endings[0])
  claim run.frames[tick][coin] == alone.frames[tick][0]

  if tick > 0 {
    goes_as_alone(run, coin, alone, tick - 1)
    prove every other in 0..run.tosses.size {
      other == coin or not are_touching(run.frames[tick - 1][coin], run.frames[tick - 1][other])
    } by {
      never_touch(run, coin, min(coin, other), max(coin, other), tick - 1)
    }

    only_advances(run, coin, tick)
    only_advances(alone, 0, tick)
  }
}

// Any touch goes back to a beginning, which would have been a knock.
proof fn never_touch(run: Take, coin: Int, first: Int, second: Int, tick: Int) {
  require 0 <= coin < run.tosses.size and run.knocks_on(coin, run.last_tick()).is_empty()
  require (coin == first or coin == second) and tick < run.endings[coin]
  claim not touch_in(run.frames, tick, first, second)

  if tick >= 0 {
    never_touch(run, coin, first, second, tick - 1)
    prove not has_knock(run.knocks, tick + 1, first, second)
  }
}

proof fn only_advances(run: Take, coin: Int, tick: Int) {
  require 0 <= coin < run.tosses.size and 0 < tick < run.frames.size
  require not is_touched(run.frames[tick - 1], coin)
  claim run.frames[tick][coin] == advanced(run.frames[tick - 1][coin])

  prove is_one_tick_on(run.frames[tick - 1], run.frames[tick])
}

pub fn Take.new(take tosses: List<Toss>) -> Take {
  claim result.tosses == old tosses
  claim terminates
  claim never panics

  var coins = tosses.map(toss => Coin(toss))
  var frames: List<List<Coin>> = [coins]
  var endings = List.filled(coins.size, 1)
  var knocks = List<Knock>()
  while not coins.all(coin => coin.is_flat()) {
    invariant frames.size > 0 and identical(frames[frames.size - 1], coins)
    invariant endings.size == tosses.size and every frame in frames { frame.size == tosses.size }

    // These four are Take's own claims, of the frames so far.
    invariant every tick in 1..frames.size { runs_down(frames[tick - 1], frames[tick]) }
    invariant every i, toss in tosses { frames[0][i] == Coin(toss) }
    invariant every tick in 1..frames.size { is_one_tick_on(frames[tick - 1], frames[tick]) }
    invariant every tick in 1..frames.size { has_each_meeting(frames, knocks, tick) }
    invariant every i, coin in coins {
      coin.wait == max(tosses[i].landing - (frames.size - 1), 0)
        and (if coin.is_flat() {
          tosses[i].landing < endings[i] < frames.size
        } else {
          endings[i] == frames.size
        })
    }

    invariant every i, toss in tosses {
      every tick, frame in frames {
        frame[i].is_spinning() == (toss.landing <= tick < endings[i])
      }
    }

    invariant every coin in coins {
      coin.is_flat() or frames.size + coin.wait + coin.wobble <= never_reached
    }

    decreases never_reached - frames.size

    blows = step(edit coins)
    knocks.append(knocks_after(frames, blows))
    frames.push(coins)
    put_off(edit endings, coins, frames.size)
  }

  Take { tosses, frames, endings, knocks }
}

// A coin that's still up can't end before `tick`.
fn put_off(edit endings: [Int], coins: [Coin], tick: Int) {
  require endings.size == coins.size
  claim every i, coin in coins {
    endings[i] == if coin.is_flat() { old endings[i] } else { tick }
  }

  for i, coin in coins {
    if not coin.is_flat() { endings[i] = tick }
  }
}

fn step(edit coins: [Coin]) -> List<Blow> {
  claim runs_down(old coins, coins)
  claim is_one_tick_on(old coins, coins)

  // Contacts come first, so that a coin is heard for at least a tick before it can be knocked down.
  blows = settle_contacts(edit coins)
  spec settled = coins.list()
  advance_all(edit coins)
  prove every i, coin in coins { follows(old coins[i], coin) } by {
    slowed_and_advanced(old coins[i], settled[i], coin)
  }

  blows
}

fn advance_all(edit coins: [Coin]) {
  claim every i, coin in coins { coin == advanced(old coins[i]) }
  claim total_energy(coins) <= total_energy(old coins)

  for edit coin in coins { coin.advance() }
}

proof fn slowed_and_advanced(before: Coin, slowed: Coin, after: Coin) {
  require is_only_slowed(before, slowed) and after == advanced(slowed)
  claim follows(before, after)

  // The rim rolled at the rate for the wobble that it had in between.
  rattle_only_rises(before, slowed)
  rattle_only_rises(slowed, after)
}

// The coins at any tick. Before the take they're as it begins, and afterward they lie where they
// fell.
pub fn Take.coins_at(self, tick: Int) -> [Coin] { @frames[tick.clamp(0, @frames.size - 1)] }

// The tick at which the last coin falls.
pub fn Take.last_tick(self) -> Int { @frames.size - 1 }

// The ticks at which a coin has been knocked so far. A blow to one that's already down doesn't
// count.
pub fn Take.knocks_on(self, coin: Int, now: Int) -> List<Int> {
  until = min(now, @endings[coin])
  @knocks.filter(knock => knock.tick <= until and knock.involves(coin)).map(knock => knock.tick)
}

// By `now`, a coin has been seen to outlast a score that's `span` ticks long.
pub fn Take.runs_on(self, coin: Int, span: Int, now: Int) -> Bool {
  now >= span and @endings[coin] > span
}
