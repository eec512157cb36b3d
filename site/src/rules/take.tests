import ./meter { ticks_per_second }
import ./mint { Kind }
import ./toss { Spot }

type Handful = List<Toss> where it.size <= 6

fn toss_at(kind: Kind, x: Int, spin: Int = 600, landing: Int = 0) -> Toss {
  Toss { kind, spin, spot: Spot { x, y: 0 }, landing }
}

test "an empty drum has a take with no endings" {
  empty = Take([])
  expect empty.endings.is_empty() and empty.last_tick() == 0 and empty.coins_at(99).is_empty()
}

test "a coin that lands later ends later by as much" {
  expect Take([toss_at(:ducat, 0)]).endings == [750]
  expect Take([toss_at(:ducat, 0, landing: 150)]).endings == [900]
}

test "coins wander into each other, and the knock brings the light one down early" {
  (light, heavy) = (toss_at(:heller, 25, spin: 1000), toss_at(:thaler, -25, spin: 500))
  together = Take([light, heavy])
  expect together.knocks_on(0, 0).is_empty() and not together.knocks_on(0, 9999).is_empty()
  expect together.endings[0] < Take([light]).endings[0] - 50
}

test "a coin that's dropped on a fallen one is knocked, and the fallen one isn't" {
  run = Take([toss_at(:ducat, 0), toss_at(:heller, 10, landing: 900)])
  expect run.knocks_on(0, 9999).is_empty() and run.knocks_on(1, 901) == [901]
}

test "six coins dropped in one heap all come to rest" {
  heap = Take(Kind.all.map(kind => toss_at(kind, 105, spin: 1000)))
  expect heap.coins_at(heap.last_tick()).all(coin => coin.is_flat())
}

test "every coin is down within 16 seconds of landing" (tosses: Handful) {
  for i, ending in Take(tosses).endings {
    expect ending - tosses[i].landing <= 16 * ticks_per_second
  }
}

test "a coin that's felled as it lands still rattles for a tick" {
  walls = [toss_at(:thaler, -30, spin: 1000), toss_at(:thaler, 30, spin: 1000)]
  expect Take(walls + [toss_at(:heller, 0, spin: 300, landing: 2)]).endings[2] == 3
}
