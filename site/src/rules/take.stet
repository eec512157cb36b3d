// A take is one whole run of the drum, worked out before it's played. The picture, the sound and
// the score are all read from it, so they can't disagree.
//
// The words that its claims use, and their proofs, are in take_laws.stet.
import ./coin { Coin, full_wobble, rattle_only_rises, whirl }
import ./contact {
  Blow, are_touching, is_only_slowed, is_settled, is_touched, settle_contacts, total_energy,
}
import ./knocks { Knock, add_knocks, has_each_meeting, has_knock, touch_in }
import ./toss { Toss }

part take_laws

// There's a frame for each tick, with a coin for each toss. `endings` has the tick at which each
// coin falls flat.
pub type Take {
  pub readonly tosses: List<Toss>,
  pub readonly frames: List<List<Coin>>,
  pub readonly endings: List<Int>,
  pub readonly knocks: List<Knock>,
}
  claim @frames.size > 0 and @endings.size == @tosses.size
  claim every frame in @frames { frame.size == @tosses.size }
  // Each coin rattles from its landing until its ending, and at no other time.
  claim every i, toss in @tosses {
    toss.landing < @endings[i] < @frames.size and every tick, frame in @frames {
      frame[i].is_spinning() == (toss.landing <= tick < @endings[i])
    }
  }
  claim every tick in 1..@frames.size { runs_down(@frames[tick - 1], @frames[tick]) }
  claim every i, toss in @tosses { @frames[0][i] == Coin(toss) }
  claim every tick in 1..@frames.size { is_one_tick_on(@frames[tick - 1], @frames[tick]) }
  // Whenever two coins begin to touch, there's a knock.
  claim every tick in 1..@frames.size { has_each_meeting(@frames, @knocks, tick) }

pub fn Take.new(take tosses: List<Toss>) -> Take {
  claim result.tosses == old tosses
  claim terminates
  claim never panics

  var coins = tosses.map(toss => Coin(toss))
  var frames: List<List<Coin>> = [coins]
  var endings = List.filled(coins.size, 1)
  var knocks = List<Knock>()
  while not coins.all(coin => coin.is_flat()) {
    // These are Take's own claims, of the frames so far.
    invariant frames.size > 0 and identical(frames[frames.size - 1], coins)
    invariant endings.size == tosses.size and every frame in frames { frame.size == tosses.size }
    invariant follow_from(frames, tosses)
    invariant are_endings_so_far(endings, frames, tosses)
    invariant every tick in 1..frames.size { has_each_meeting(frames, knocks, tick) }

    invariant will_all_fall(coins, frames.size)
    decreases never_reached - frames.size

    blows = step(edit coins)
    add_knocks(edit knocks, frames, blows)
    frames.push(coins)
    put_off(edit endings, coins, frames.size)
  }

  Take { tosses, frames, endings, knocks }
}

fn step(edit coins: [Coin]) -> List<Blow> {
  claim runs_down(old coins, coins)
  claim is_one_tick_on(old coins, coins)

  // Contacts come first, so that a coin is heard for at least a tick before it can be knocked down.
  blows = settle_contacts(edit coins)
  spec settled = coins.list()
  advance_all(edit coins)
  prove every i, coin in coins { follows(old coins[i], coin) } by {
    slowed_and_advanced(old coins[i], settled[i], coin)
  }

  blows
}

fn advance_all(edit coins: [Coin]) {
  claim every i, coin in coins { coin == advanced(old coins[i]) }
  claim total_energy(coins) <= total_energy(old coins)

  for edit coin in coins { coin.advance() }
}

// A coin that's still up can't end before `tick`.
fn put_off(edit endings: [Int], coins: [Coin], tick: Int) {
  require endings.size == coins.size
  claim every i, coin in coins {
    endings[i] == if coin.is_flat() { old endings[i] } else { tick }
  }

  for i, coin in coins {
    if not coin.is_flat() { endings[i] = tick }
  }
}

// The coins at any tick. Before the take they're as it begins, and afterward they lie where they
// fell.
pub fn Take.coins_at(self, tick: Int) -> [Coin] { @frames[tick.clamp(0, @frames.size - 1)] }

// The tick at which the last coin falls.
pub fn Take.last_tick(self) -> Int { @frames.size - 1 }

// The ticks at which a coin has been knocked so far. A blow to one that's already down doesn't
// count.
pub fn Take.knocks_on(self, coin: Int, now: Int) -> List<Int> {
  until = min(now, @endings[coin])
  @knocks.filter(knock => knock.tick <= until and knock.involves(coin)).map(knock => knock.tick)
}

// By `now`, a coin has been seen to outlast a score that's `span` ticks long.
pub fn Take.runs_on(self, coin: Int, span: Int, now: Int) -> Bool {
  now >= span and @endings[coin] > span
}
