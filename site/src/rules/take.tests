import random
import ./meter { ticks_per_second }
import ./mint { Kind }
import ./toss { Spot, Turning }

type Handful = List<Toss> where it.size <= 6

fn toss_at(kind: Kind, x: Int, spin: Int = 600, landing: Int = 0) -> Toss {
  Toss { kind, spin, spot: Spot { x, y: 0 }, landing }
}

test "an empty drum has a take with no endings" {
  empty = Take([])
  expect empty.endings.is_empty() and empty.last_tick() == 0 and empty.coins_at(99).is_empty()
}

test "a coin that lands later ends later by as much" {
  expect Take([toss_at(:ducat, 0)]).endings == [750]
  expect Take([toss_at(:ducat, 0, landing: 150)]).endings == [900]
}

test "coins wander into each other, and the knock brings the light one down early" {
  (light, heavy) = (toss_at(:heller, 25, spin: 1000), toss_at(:thaler, -25, spin: 500))
  together = Take([light, heavy])
  expect together.knocks_on(0, 0).is_empty() and not together.knocks_on(0, 9999).is_empty()
  expect together.endings[0] < Take([light]).endings[0] - 50
}

test "a coin that's dropped on a fallen one is knocked, and the fallen one isn't" {
  run = Take([toss_at(:ducat, 0), toss_at(:heller, 10, landing: 900)])
  expect run.knocks_on(0, 9999).is_empty() and run.knocks_on(1, 901) == [901]
}

test "six coins dropped in one heap all come to rest" {
  heap = Take(Kind.all.map(kind => toss_at(kind, 105, spin: 1000)))
  expect heap.coins_at(heap.last_tick()).all(coin => coin.is_flat())
}

test "every coin is down within 16 seconds of landing" (tosses: Handful) {
  for i, ending in Take(tosses).endings {
    expect ending - tosses[i].landing <= 16 * ticks_per_second
  }
}

test "a coin that's felled as it lands still rattles for a tick" {
  walls = [toss_at(:thaler, -30, spin: 1000), toss_at(:thaler, 30, spin: 1000)]
  expect Take(walls + [toss_at(:heller, 0, spin: 300, landing: 2)]).endings[2] == 3
}

// Generated handfuls are mostly small, and seldom meet. This has all six coins, each up to
// `reach_mm` from the middle either way, and landing on one of `cues` ticks that are `gap` apart.
fn six_coins(seed: u32, reach_mm: Int, cues: Int, gap: Int) -> Take {
  var rng = random.new(seed), tosses = List<Toss>()
  width_mm = 2 * reach_mm + 1
  for kind in Kind.all {
    tosses.push(Toss {
      kind,
      spin: 300 + rng.below(300),
      spot: Spot.toward(rng.below(width_mm) - reach_mm, rng.below(width_mm) - reach_mm),
      turning: Turning.all[rng.below(2)],
      landing: gap * rng.below(cues),
    })
  }

  Take(tosses)
}

// These are all spinning at once.
fn crowded_take(seed: u32) -> Take { six_coins(seed, reach_mm: 60, cues: 100, gap: 1) }

// These land over twelve beats, so they often come down on one that's moving or fallen.
fn staggered_take(seed: u32) -> Take { six_coins(seed, reach_mm: 70, cues: 12, gap: 150) }

// The furthest that any two rims go into each other, in micrometers. A coin that's dropped on top
// of another counts only once they've parted.
fn deepest_overlap(run: Take) -> Int {
  var deepest = 0
  for second, toss in run.tosses {
    for first, other in run.tosses[..second] {
      reach = 1000 * (toss.kind.radius_mm + other.kind.radius_mm)
      var have_parted = false
      for frame in run.frames[max(toss.landing, other.landing)..] {
        overlap = reach - frame[first].position.minus(frame[second].position).length()
        if overlap < 0 { have_parted = true }
        if have_parted { deepest = max(deepest, overlap) }
      }
    }
  }

  deepest
}

test "in a crowd, no coin sinks 2 mm into another" (seed: u32) {
  expect deepest_overlap(crowded_take(seed)) < 2000
}

test "six coins that are all leaning low still bounce off each other" {
  // Their rims are 1 mm apart, in a row.
  row = [-77, -54, -27, 4, 39, 79]
  run = Take(List.filled_by(6, i => toss_at(Kind.all[i], row[i], spin: 390)))
  first_knock = run.knocks[0].tick
  expect run.frames[first_knock].all(coin => coin.is_spinning() and coin.tilt() < 400_000)
  expect deepest_overlap(run) < 2000
}

// This is README.md's rule, written out again so that it shares nothing with the take's own code.
fn seem_to_touch(a: Coin, b: Coin) -> Bool {
  (across, along) = (a.position.x - b.position.x, a.position.y - b.position.y)
  reach = 1000 * (a.kind.radius_mm + b.kind.radius_mm)
  a.wait + b.wait == 0
    and a.wobble + b.wobble > 0
    and across * across + along * along <= reach * reach
}

test "a take's knocks are its blows, and one for each other touch as it begins" (seed: u32) {
  for run in [crowded_take(seed), staggered_take(seed)] {
    var expected = List<Knock>(), were_touching = List.filled(36, false)
    for tick in 1..run.frames.size {
      before = run.frames[tick - 1]
      var coins = before.list()
      blows = settle_contacts(edit coins)
      for blow in blows {
        (first, second, place) = (blow.first, blow.second, blow.place)
        expected.push(Knock { tick, first, second, place, impact: :blow(blow.speed) })
      }

      for second, b in before {
        for first, a in before[..second] {
          was_touching = replace(edit were_touching[6 * first + second], seem_to_touch(a, b))
          if was_touching or not seem_to_touch(a, b) { continue }
          if blows.any(blow => blow.first == first and blow.second == second) { continue }
          place = a.position.plus(
            b.position.minus(a.position)
              .scaled(a.kind.radius_mm, a.kind.radius_mm + b.kind.radius_mm)
          )
          expected.push(Knock { tick, first, second, place, impact: :graze })
        }
      }
    }

    expect run.knocks == expected
  }
}
