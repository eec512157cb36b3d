import ./mint { Kind }
import ./toss { Spot, Toss }

fn coin_at(kind: Kind, x: Int, spin: Int = 500, landing: Int = 0) -> Coin {
  Coin(Toss { kind, spin, spot: Spot { x, y: 0 }, landing })
}

fn spun_until(take coin: Coin, tilt: Int) -> Coin {
  while coin.tilt() > tilt { coin.advance() }
  coin
}

test "coins touch when their rims meet, and not while one is in the air" {
  expect are_touching(coin_at(:heller, 0), coin_at(:thaler, 31))
  expect not are_touching(coin_at(:heller, 0), coin_at(:thaler, 32))
  expect not are_touching(coin_at(:heller, 0), coin_at(:thaler, 0, landing: 1))
}

test "a blow sends the lighter coin off faster, and costs it more of its tilt" {
  var coins = [coin_at(:heller, 0), coin_at(:groschen, 26)]
  blows = settle_contacts(edit coins)

  // The kick at half tilt is 60 mm/s, and it's shared between 3 g and 12 g.
  expect blows == [Blow { first: 0, second: 1, place: Vector { x: 10_000 }, speed: 60_000 }]
  expect coins.map(coin => coin.velocity) == [Vector { x: -48_000 }, Vector { x: 12_000 }]
  expect coins[0].tilt() < 440_000 and 480_000 < coins[1].tilt() < 490_000
}

test "coins that are already parting scrape, with no second blow" {
  var coins = [coin_at(:heller, 0), coin_at(:groschen, 20)]
  _ = settle_contacts(edit coins)
  before = copy coins
  expect settle_contacts(edit coins).is_empty()
  claim total_energy(coins) < total_energy(before)
}

test "a coin that's nearly down is knocked flat" {
  var coins = [spun_until(coin_at(:heller, 0), 50_000), coin_at(:thaler, 30)]
  _ = settle_contacts(edit coins)
  expect coins[0].is_flat() and coins[1].is_spinning()
}

test "a coin that lies flat stays put, and the other bounces off it" {
  fallen = spun_until(coin_at(:heller, 0), 0)
  var coins = [fallen, coin_at(:thaler, 30)]
  _ = settle_contacts(edit coins)
  expect coins[0] == fallen
  expect coins[1].velocity == Vector { x: 60_000 }
}

test "coins that land on the very same spot still part" {
  var coins = [coin_at(:ducat, 5), coin_at(:florin, 5)]
  _ = settle_contacts(edit coins)
  expect coins[0].velocity.x < 0 < coins[1].velocity.x
}

test "three pairs that touch at once all bounce" {
  var coins = [-100, -80, -10, 10, 80, 100].map(x => coin_at(:heller, x))
  blows = settle_contacts(edit coins)
  expect blows.map(blow => (blow.first, blow.second)) == [(0, 1), (2, 3), (4, 5)]
  expect coins.map(coin => coin.velocity.x) == [-30_000, 30_000, -30_000, 30_000, -30_000, 30_000]
}
