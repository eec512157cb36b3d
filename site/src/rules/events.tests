import random
import ./mint { Kind }
import ./toss { Spot, Toss }

// Goes through the take a tick at a time, and notes what it sees in the order that the list wants.
fn watched(run: Take, until: Int) -> List<Event> {
  var seen = List<Event>()
  for tick in 0..=min(until, run.last_tick()) {
    (before, now) = (run.coins_at(tick - 1), run.coins_at(tick))
    for i, coin in now {
      if coin.has_landed() and (tick == 0 or not before[i].has_landed()) {
        seen.push(Event { tick, incident: :landing(i) })
      }
    }

    knocks = run.knocks.filter(knock => knock.tick == tick)
    for a in 0..now.size {
      for b in a + 1..now.size {
        if knocks.any(knock => knock.involves(a) and knock.involves(b)) {
          seen.push(Event { tick, incident: :knock(a, b) })
        }
      }
    }

    for i, coin in now {
      if coin.is_flat() and not before[i].is_flat() {
        seen.push(Event { tick, incident: :ending(i, Take([run.tosses[i]]).last_tick()) })
      }
    }
  }

  seen
}

test "the list has just what's seen by watching a heap of coins, up to any tick" (seed: u32) {
  // In a heap, many things happen at the same moment.
  var rng = random.new(seed), tosses = List<Toss>()
  for kind in Kind.all {
    spot = Spot { x: rng.below(61) - 30, y: rng.below(61) - 30 }
    tosses.push(Toss { kind, spin: 300 + rng.below(200), spot, landing: rng.below(3) })
  }

  run = Take(tosses)
  for until in [0, 1, run.endings[0] - 1, run.endings[0], 9999] {
    expect events_of(run, until) == watched(run, until)
  }
}
