// What happens when coins touch.
import ./coin { Coin, drum_radius, hardest_jolt, radius_of, upright }
import ./vector { Vector }

// Directions are vectors of this length.
const unit = 1000

// Spinning rims fling each other apart at this speed, and by up to `upright_kick` more.
const least_kick = 30_000
const upright_kick = 60_000

// Two coins bounced off each other. They're given by their places in the list, and `speed` is how
// much that changed the speed between them.
pub data Blow { first: Int, second: Int, place: Vector, speed: Int }

// Two coins that both lie flat have no motion to lose, and don't count.
pub fn are_touching(a: Coin, b: Coin) -> Bool {
  claim result == (a.wait == 0 and b.wait == 0 and a.wobble + b.wobble > 0 and do_rims_meet(a, b))

  reach = radius_of(a.kind) + radius_of(b.kind)
  a.has_landed()
    and b.has_landed()
    and (a.is_spinning() or b.is_spinning())
    and b.position.minus(a.position).length_squared() <= reach * reach
}

spec fn do_rims_meet(a: Coin, b: Coin) -> Bool {
  (across, along) = (b.position.x - a.position.x, b.position.y - a.position.y)
  reach = 1000 * (a.kind.radius_mm + b.kind.radius_mm)
  across * across + along * along <= reach * reach
}

pub spec fn total_energy(coins: [Coin]) -> Int { coins.sum(coin => coin.energy()) }

// A touch can only take from a coin's wobble, so it never stands a fallen coin up again.
pub spec fn is_only_slowed(before: Coin, after: Coin) -> Bool {
  after.kind == before.kind
    and after.wait == before.wait
    and after.position == before.position
    and after.phase == before.phase
    and after.wobble <= before.wobble
    and (before.is_spinning() or identical(after, before))
}

// A touch costs a spinning coin both wobble and energy. One that lies flat has none to give.
spec fn has_paid(before: Coin, after: Coin) -> Bool {
  if before.is_spinning() {
    after.wobble < before.wobble and after.energy() < before.energy()
  } else {
    identical(after, before)
  }
}

// The coin at `at` touches another.
pub spec fn is_touched(coins: [Coin], at: Int) -> Bool {
  any other in 0..coins.size { other != at and are_touching(coins[at], coins[other]) }
}

// Every coin that touches another has paid for it, and the rest are left alone.
pub spec fn is_settled(before: [Coin], after: [Coin]) -> Bool {
  after.size == before.size and every i, coin in before {
    is_only_slowed(coin, after[i])
      and if is_touched(before, i) { has_paid(coin, after[i]) } else { identical(after[i], coin) }
  }
}

// None of the first `count` coins touch each other.
spec fn are_apart(coins: [Coin], count: Int) -> Bool {
  every second in 0..count { is_clear(coins, second, second) }
}

// The coin at `second` touches none of the first `count`.
spec fn is_clear(coins: [Coin], second: Int, count: Int) -> Bool {
  every first in 0..count { not are_touching(coins[first], coins[second]) }
}

// Bounces apart each pair of coins that touch, and returns the blows.
pub fn settle_contacts(edit coins: [Coin]) -> List<Blow> {
  // Coins that touch always lose energy overall, and coins that don't are left alone.
  claim if are_apart(old coins, coins.size) {
    identical(coins, old coins) and result.is_empty()
  } else {
    total_energy(coins) < total_energy(old coins)
  }

  // That goes for each coin, however many others touch at the same time.
  claim is_settled(old coins, coins)

  var blows = List<Blow>()
  for second in 0..coins.size {
    invariant is_settled_until(old coins, coins, 0, second)

    for first in 0..second {
      // Nothing changes until the first pair that touches, and after that the energy is lower.
      invariant if are_apart(old coins, second) and is_clear(old coins, second, first) {
        identical(coins, old coins) and blows.is_empty()
      } else {
        total_energy(coins) < total_energy(old coins)
      }

      invariant is_settled_until(old coins, coins, first, second)

      if not are_touching(coins[first], coins[second]) { continue }
      prove are_touching(old coins[first], old coins[second])
      prove are_touching(old coins[second], old coins[first])
      prove is_touched(old coins, first) and is_touched(old coins, second)
      if bounce_pair(edit coins, first, second) is some(blow) { blows.push(blow) }
    }
  }

  blows
}

// The pairs that come before `first` and `second` have been settled.
spec fn is_settled_until(before: [Coin], after: [Coin], first: Int, second: Int) -> Bool {
  after.size == before.size
    and (every i, coin in before {
      is_only_slowed(coin, after[i])
        and (identical(after[i], coin) or (is_touched(before, i) and has_paid(coin, after[i])))
    })
    and every b in 0..before.size {
      every a in 0..b {
        if (b < second or (b == second and a < first)) and are_touching(before[a], before[b]) {
          has_paid(before[a], after[a]) and has_paid(before[b], after[b])
        }
      }
    }
}

// Coins that are already parting trade no blow.
fn bounce_pair(edit coins: [Coin], first: Int, second: Int) -> Blow? {
  proved require 0 <= first < second < coins.size and are_touching(coins[first], coins[second])
  claim total_energy(coins) < total_energy(old coins)
  claim every i in 0..coins.size { is_only_slowed(old coins[i], coins[i]) }
  claim has_paid(old coins[first], coins[first]) and has_paid(old coins[second], coins[second])
  claim every i in 0..coins.size {
    i == first or i == second or identical(coins[i], old coins[i])
  }

  (a, b, speed) = collide(coins[first], coins[second])
  coins[first] = a
  coins[second] = b
  if speed > 0 { Blow { first, second, place: meeting_place(a, b), speed } } else { none }
}

// Returns the two coins after the touch, and the speed of the blow.
fn collide(take a: Coin, take b: Coin) -> (Coin, Coin, Int) {
  proved require are_touching(a, b)
  claim never panics
  claim result.0.energy() + result.1.energy() < old a.energy() + old b.energy()
  claim is_only_slowed(old a, result.0) and is_only_slowed(old b, result.1)
  claim has_paid(old a, result.0) and has_paid(old b, result.1)

  toward_b = direction(a.position, b.position)
  speed = blow_speed(a, b, toward_b)
  (jolt_a, jolt_b) = (-share_of(speed, a, b), share_of(speed, b, a))
  if a.is_spinning() { a.take_jolt(toward_b.scaled(jolt_a, unit)) }
  if b.is_spinning() { b.take_jolt(toward_b.scaled(jolt_b, unit)) }
  (a, b, speed)
}

// Coins part at half the speed at which they met, plus a kick from their spin. If they're already
// parting, they only scrape.
fn blow_speed(a: Coin, b: Coin, toward_b: Vector) -> Int {
  proved require toward_b.is_within(unit)
  claim never panics
  claim 0 <= result <= hardest_jolt

  closing = a.velocity.minus(b.velocity).dot(toward_b) / unit
  if closing < 0 { return 0 }
  closing * 3 / 2 + least_kick + upright_kick * max(a.tilt(), b.tilt()) / upright
}

// The lighter coin takes more of a blow. A coin that lies flat grips the head, and takes none.
fn share_of(speed: Int, coin: Coin, other: Coin) -> Int {
  proved require 0 <= speed <= hardest_jolt
  claim never panics
  claim 0 <= result <= speed

  if other.is_flat() { return speed }
  speed * other.kind.grams / (coin.kind.grams + other.kind.grams)
}

// If one coin is dropped dead on top of another, any direction will do.
fn direction(from: Vector, to: Vector) -> Vector {
  proved require from.is_within(drum_radius) and to.is_within(drum_radius)
  claim never panics
  claim result.is_within(unit)

  gap = to.minus(from)
  if gap.length() == 0 { Vector { x: unit } } else { gap.scaled(unit, gap.length()) }
}

pub fn meeting_place(a: Coin, b: Coin) -> Vector {
  gap = b.position.minus(a.position)
  a.position.plus(gap.scaled(a.kind.radius_mm, a.kind.radius_mm + b.kind.radius_mm))
}
