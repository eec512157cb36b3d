// One spinning coin. Lengths are in micrometers, speeds in micrometers a second, and masses in
// grams, which puts energy in femtojoules.
//
// The coin's wobble is a store of energy that only ever runs down. The drumhead drains it, and it
// pays for any speed that the coin can't get by rolling downhill. As it empties, the coin leans
// lower and its rim runs round faster, until it lies flat.
import ./meter { ms_per_tick, ticks_per_second }
import ./mint { Kind }
import ./toss { Toss, Turning, most_spin }
import ./vector { Vector }

pub const drum_radius = 130_000

// A tilt runs from 0, which is flat, to this, which is on edge.
pub const upright = 1_000_000

// A phase of this much is once round the coin's rim.
pub const full_turn = 1_000_000

// How fast the head drains a wobble, in thousandths of the usual rate. It's slack in the middle.
pub const drain_at_center = 1200
pub const drain_at_hoop = 750

// These three set how a coin wanders. They're accelerations in thousandths, for each unit of its
// distance from the center, or for the drag, of its speed.
const sag = 450
const swirl = 850
const drag = 1500

// A jolt of this speed would knock down even a coin that's on edge.
const felling_jolt = 700_000

const gravity = 9_810_000

// A little more than the largest coin has, on edge at the hoop.
const most_energy = 6_000_000_000_000

// Even the lightest coin would need more energy than that to go this fast.
const most_speed = 2_100_000

// No blow between two such coins is as hard as this.
pub const hardest_jolt = 10 * most_speed

// `wait` is how many ticks remain until the coin lands.
pub type Coin {
  pub readonly kind: Kind,
  pub readonly wait: Int,
  pub readonly position: Vector,
  pub readonly velocity: Vector,
  pub readonly wobble: Int,
  pub readonly phase: Int,
  turning: Turning,
}
  claim @wait >= 0 and 0 <= @wobble <= full_wobble(@kind)
  claim if @wobble == 0 { @wait == 0 and @velocity == Vector {} }
  claim is_on_drum(@kind, @position)
  claim @phase * @turning.sign >= 0
  // These keep its numbers far too small to overflow.
  claim @energy() <= most_energy
  claim @wobble == 0 or @phase.abs() + @wobble <= full_wobble(@kind)
  claim @position.is_within(drum_radius) and @velocity.is_within(most_speed)

pub fn Coin.new(toss: Toss) -> Coin {
  claim result.kind == toss.kind and result.wait == toss.landing and result.wobble > 0
  claim result.position == Vector { x: 1000 * toss.spot.x, y: 1000 * toss.spot.y }
  claim result.wobble * most_spin == full_wobble(toss.kind) * toss.spin and result.phase == 0

  Coin {
    kind: toss.kind,
    wait: toss.landing,
    position: Vector { x: toss.spot.x * 1000, y: toss.spot.y * 1000 },
    velocity: Vector {},
    wobble: full_wobble(toss.kind) / most_spin * toss.spin,
    phase: 0,
    turning: toss.turning,
  }
}

pub fn radius_of(kind: Kind) -> Int { kind.radius_mm * 1000 }

// The energy that it takes to stand a coin on its edge.
pub fn full_wobble(kind: Kind) -> Int { kind.grams * gravity * radius_of(kind) }

fn is_on_drum(kind: Kind, position: Vector) -> Bool {
  // The head is 260 mm across, and the whole coin has to be on it.
  spec room_um = 1000 * (130 - kind.radius_mm)
  claim result == (position.x * position.x + position.y * position.y <= room_um * room_um)

  room = drum_radius - radius_of(kind)
  position.length_squared() <= room * room
}

pub fn Coin.has_landed(self) -> Bool { @wait == 0 }
pub fn Coin.is_spinning(self) -> Bool { @wait == 0 and @wobble > 0 }
pub fn Coin.is_flat(self) -> Bool { @wobble == 0 }

pub fn Coin.tilt(self) -> Int { @wobble.ceil_div(full_wobble(@kind) / upright) }

// All that the coin has: its wobble, its speed, and its height on the sagging head.
pub spec fn Coin.energy(self) -> Int {
  speed_squared = @velocity.x * @velocity.x + @velocity.y * @velocity.y
  distance_squared = @position.x * @position.x + @position.y * @position.y
  @wobble + @kind.grams * (speed_squared / 2 + distance_squared * sag / 2000)
}

fn travel_energy(kind: Kind, position: Vector, velocity: Vector) -> Int {
  kind.grams * (velocity.length_squared() / 2 + position.length_squared() * sag / 2000)
}

// How far round its rim the coin rolls in a tick. As for Euler's disk, that goes as one over the
// square root of its radius times its tilt.
pub fn whirl(kind: Kind, tilt: Int) -> Int {
  claim 0 <= result < full_turn

  // The last sliver of tilt would otherwise send the rate off to infinity.
  70_000_000 / (kind.radius_mm * max(tilt, 2500)).isqrt()
}

// The less wobble a coin has left, the faster it rattles.
pub proof fn rattle_only_rises(earlier: Coin, later: Coin) {
  require earlier.kind == later.kind and later.wobble <= earlier.wobble
  claim whirl(later.kind, later.tilt()) >= whirl(earlier.kind, earlier.tilt()) > 0

  // Taking this in two halves keeps the search short.
  prove 0 <= later.tilt() <= earlier.tilt() <= upright

  lower_whirls_faster(later.kind, later.tilt(), earlier.tilt())
}

// And it really does build: at a quarter of the tilt it's about twice as fast, as Euler's disk is.
pub proof fn rattle_builds(kind: Kind, tilt: Int) {
  require upright / 100 <= tilt <= upright / 4
  claim 10 * whirl(kind, tilt) > 19 * whirl(kind, 4 * tilt)

  (low, high) = ((kind.radius_mm * tilt).isqrt(), (kind.radius_mm * (4 * tilt)).isqrt())
  prove 0 < 2 * low <= high <= 5000
  prove 70_000_000 / low >= 2 * (70_000_000 / high)
}

proof fn lower_whirls_faster(kind: Kind, lower: Int, higher: Int) {
  require 0 <= lower <= higher <= upright
  claim whirl(kind, lower) >= whirl(kind, higher) > 0
}

// Moves the coin on by one tick.
pub fn Coin.advance(edit self) {
  claim never panics
  claim @kind == old @kind and @wait == max(old @wait - 1, 0)
  claim if old @is_spinning() { @wobble < old @wobble and @energy() < old @energy() }
  claim if not old @is_spinning() { @wobble == old @wobble and @energy() == old @energy() }
  claim if old @is_flat() { identical(self, old self) }
  claim if old @is_spinning() {
    @phase.abs() == old @phase.abs() + whirl(@kind, old @tilt())
  } else {
    @phase == old @phase and @position == old @position
  }

  if @wait > 0 {
    @wait -= 1
  } else if @wobble > 0 {
    turn = whirl(@kind, @tilt()) * @turning.sign
    @roll()
    @phase += turn
  }
}

fn Coin.roll(edit self) {
  proved require @is_spinning()
  claim never panics

  velocity = @velocity.plus(@acceleration().scaled(1, ticks_per_second))
  position = @position.plus(velocity.scaled(1, ticks_per_second))
  prove velocity.is_within(2 * most_speed) and position.is_within(2 * drum_radius)
  if is_on_drum(@kind, position) {
    @move(position, velocity, @drain())
  } else {
    @move(@position, @velocity.scaled(-1, 2), @drain())
  }
}

// Changes the coin's velocity by `jolt`, as another coin does. Even a touch that doesn't turn it
// aside rubs some of its wobble away.
pub fn Coin.take_jolt(edit self, jolt: Vector) {
  proved require @is_spinning() and jolt.is_within(hardest_jolt)
  claim never panics
  claim @energy() < old @energy() and @wobble < old @wobble
  claim @kind == old @kind and @position == old @position and @has_landed()
  claim @phase == old @phase

  shock = full_wobble(@kind) / felling_jolt * jolt.length()
  @move(@position, @velocity.plus(jolt), @drain() + shock)
}

// The wobble pays the toll, and for any energy that the move would add. A coin that can't pay falls
// flat where it is.
fn Coin.move(edit self, position: Vector, velocity: Vector, toll: Int) {
  proved require @is_spinning() and is_on_drum(@kind, position) and toll > 0
  proved require position.is_within(drum_radius)
    and velocity.is_within(most_speed + hardest_jolt)
    and toll < 1000 * most_energy
  claim never panics

  gain = travel_energy(@kind, position, velocity) - travel_energy(@kind, @position, @velocity)
  cost = toll + max(gain, 0)
  if cost < @wobble {
    @position = position
    @velocity = velocity
    @wobble -= cost
  } else {
    @wobble = 0
    @velocity = Vector {}
  }
}

// The sag pulls the coin in, and its spin steers it round, less and less as it leans over.
fn Coin.acceleration(self) -> Vector {
  claim result.is_within(2 * most_speed)

  inward = @position.scaled(-sag, 1000)
  around = @position.turned().scaled(swirl * @turning.sign * @tilt() / upright, 1000)
  inward.plus(around).minus(@velocity.scaled(drag, 1000))
}

// What the head takes from the wobble in a tick.
fn Coin.drain(self) -> Int {
  claim result > full_turn  // So the wobble runs out before the phase can overflow.

  usual = full_wobble(@kind) * ms_per_tick / @kind.full_spin_ms
  relief = (drain_at_center - drain_at_hoop) * @position.length() / drum_radius
  usual / 1000 * (drain_at_center - relief)
}

// The soonest and the latest that a coin can fall, in ticks after it lands, if nothing touches it.
pub fn lifetime_alone(toss: Toss) -> (Int, Int) {
  usual = usual_lifetime(toss)
  (usual * 1000 / drain_at_center, usual * 1000 / drain_at_hoop)
}

pub fn usual_lifetime(toss: Toss) -> Int {
  toss.kind.full_spin_ms * toss.spin / most_spin / ms_per_tick
}
