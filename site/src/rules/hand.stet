// Playing by hand: the player lets each coin go in time, in place of the cue doing so.
//
// A coin that's still held is set to land at the deadline, when it slips from the fingers. Letting
// it go just brings its landing forward, so a take can be worked out at any point along the way.
import ./meter { tick_of }
import ./plan { Plan }
import ./toss { Toss }

// A press this long before the first beat lands on it, and an earlier one is ignored.
const eagerness_ticks = 60

pub type Hand { cues: List<Int>, pub readonly deadline: Int, pub readonly tosses: List<Toss> }
  claim @cues.size == @tosses.size and @deadline > 0

pub fn Hand.new(plan: Plan) -> Hand {
  claim result.deadline == 150 * (plan.piece.last_cue + 1)
    and result.tosses.size == plan.tosses.size
  claim every i, toss in plan.tosses {
    result.cues[i] == toss.landing and result.tosses[i] == Toss { ..toss, landing: result.deadline }
  }

  deadline = tick_of(plan.piece.last_cue + 1)
  Hand {
    cues: plan.tosses.map(toss => Int(toss.landing)),
    deadline,
    tosses: plan.tosses.map(toss => Toss { ..toss, landing: deadline }),
  }
}

// The tick at which the plan has the next coins landing, or none if the hand is empty.
pub fn Hand.next_cue(self, now: Int) -> Int? {
  if now >= @deadline { return none }
  List.filled_by(@cues.size, i => i).filter(i => @is_held(i)).map(i => @cues[i]).min()
}

fn Hand.is_held(self, coin: Int) -> Bool { @tosses[coin].landing == @deadline }

spec fn Hand.is_next(self, coin: Int) -> Bool {
  require 0 <= coin < @tosses.size

  @tosses[coin].landing == @deadline
    and every other, toss in @tosses { toss.landing != @deadline or @cues[coin] <= @cues[other] }
}

// Lets go of all the coins that share the next cue. Returns false if there were none to let go.
pub fn Hand.let_go(edit self, now: Int) -> Bool {
  // Only a held coin is changed, and it doesn't land in the past, so what was heard stays true.
  claim @tosses.size == old @tosses.size and @cues == old @cues and @deadline == old @deadline
  claim every i, before in old @tosses {
    @tosses[i] == before
      or (before.landing > now and @tosses[i] == Toss { ..before, landing: max(now, 0) })
  }

  // The coins that go are all the held ones whose cue is the earliest.
  claim result == (-60 <= now < @deadline and any toss in old @tosses { toss.landing == @deadline })
  claim every i, before in old @tosses {
    (@tosses[i] != before) == (result and (old self).is_next(i))
  }

  if now < -eagerness_ticks { return false }
  cue = @next_cue(now) else return false
  for i in 0..@tosses.size {
    if @is_held(i) and @cues[i] == cue { @tosses[i].landing = max(now, 0) }
  }

  true
}
