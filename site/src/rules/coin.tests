import ./toss { Spot }

fn ducat_at(x: Int, y: Int, spin: Int = 600, turning: Turning = :clockwise) -> Toss {
  Toss { kind: :ducat, spin, spot: Spot { x, y }, turning }
}

// The coin once it has fallen, and how many ticks that took.
fn spun_out(toss: Toss) -> (Coin, Int) {
  var coin = Coin(toss), ticks = 0
  while not coin.is_flat() {
    coin.advance()
    ticks += 1
  }

  (coin, ticks)
}

test "a coin's energy is its wobble, its height and its speed" {
  // The wobble is 60% of 8 g × 9.81 m/s² × 14 mm, and the height is 8 g × 0.45/s² × (100 mm)² / 2.
  claim Coin(ducat_at(60, -80)).energy() == 659_232_000_000 + 18_000_000_000
  expect travel_energy(:ducat, Vector {}, Vector { x: 30_000, y: 40_000 }) == 10_000_000_000
}

test "in the very middle, a ducat at 600 turns a minute lasts 4.5 s / 1.2" {
  expect spun_out(ducat_at(0, 0)).1 == 750
}

test "a coin lasts longer by the hoop, and longer with more spin" {
  expect spun_out(ducat_at(100, 0)).1 > spun_out(ducat_at(20, 0)).1 + 100
  expect spun_out(ducat_at(50, 0, spin: 605)).1 > spun_out(ducat_at(50, 0)).1
}

test "a coin curls the way that it turns" {
  expect spun_out(ducat_at(100, 0)).0.position.y > 10_000
  expect spun_out(ducat_at(100, 0, turning: :counter)).0.position.y < -10_000
}

test "a lone coin falls when the estimate says, and no further out than it landed" (toss: Toss) {
  (coin, ticks) = spun_out(toss)
  (soonest, latest) = lifetime_alone(toss)
  expect soonest <= ticks - toss.landing <= latest
  expect coin.position.length() <= Coin(toss).position.length()
}

test "a ducat's rim goes round 3.7 times a second on edge, and twice as fast at a quarter of that tilt" {
  expect whirl(:ducat, upright) * ticks_per_second / 100_000 == 37
  expect whirl(:ducat, upright / 4) * ticks_per_second / 100_000 == 74
}
