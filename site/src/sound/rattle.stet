// A coin's rattle. It has no rhythm of its own: the rim strikes the head each time that the
// simulated wobble has gone half way round, and each strike rings the coin, the head and the
// snares.
import ../rules/coin { Coin, drum_radius, full_turn, upright }
import ../rules/mint { Kind }
import ../rules/take { Take }
import ./resonator { Hiss, Partial, Resonator, Stereo }

const strikes_per_turn = 2

// The first strike is the coin's landing.
const landing_force = 0.3

// The ratios are those of a free disk, and of a circular membrane.
pub const metal_partials = [
  Partial { ratio: 1.0, gain: 0.5, seconds: 0.045 },
  Partial { ratio: 1.73, gain: 0.3, seconds: 0.035 },
  Partial { ratio: 2.33, gain: 0.25, seconds: 0.03 },
  Partial { ratio: 3.91, gain: 0.12, seconds: 0.02 },
]

pub const head_partials = [
  Partial { ratio: 1.0, gain: 0.7, seconds: 0.022 },
  Partial { ratio: 1.59, gain: 0.5, seconds: 0.016 },
  Partial { ratio: 2.92, gain: 0.4, seconds: 0.008 },
]

pub const head_hz = 196.0

// A smaller coin rings higher.
pub fn pitch_of(kind: Kind) -> F64 { 36_000.0 / F64(kind.radius_mm) }

pub fn pan_of(x: Int) -> F64 { 0.9 * F64(x) / F64(drum_radius) }

// As much of a coin as its sound needs, which is far less to send to the audio thread. `strikes` is
// how many the rim has made, counting the part of the next one.
data Sample { strikes: F64, force: F64, pan: F64 }

// There's a sample for each tick from `first_tick` on. For a whole wobble, those run from the
// coin's landing to its ending, including both.
pub type Wobble { kind: Kind, first_tick: Int, samples: List<Sample> }

pub spec fn Wobble.is_sounding(self, tick: Int) -> Bool {
  @first_tick <= tick < @first_tick + @samples.size - 1
}

// It's that coin's wobble in that take, tick for tick.
pub spec fn Wobble.is_of(self, run: Take, coin: Int) -> Bool {
  require 0 <= coin < run.tosses.size

  @kind == run.tosses[coin].kind
    and @first_tick == run.tosses[coin].landing
    and @first_tick + @samples.size - 1 == run.endings[coin]
    and every i, sample in @samples {
      identical(sample, sample_of(run.frames[@first_tick + i][coin]))
    }
}

pub fn Wobble.of(run: Take, coin: Int) -> Wobble {
  claim result.is_of(run, coin)

  toss = run.tosses[coin]
  samples = List.filled_by(
    run.endings[coin] - toss.landing + 1,
    i => sample_of(run.frames[toss.landing + i][coin]),
  )
  Wobble { kind: toss.kind, first_tick: toss.landing, samples }
}

// The part of it that sounds from the tick `from` until the tick `until`.
pub fn Wobble.between(self, from: Int, until: Int) -> Wobble {
  claim result.is_part_of(self, from, until)

  (first, last) = (max(from - @first_tick, 0), min(until - @first_tick, @samples.size - 1))
  samples = if first < last { @samples[first..last + 1] } else { [] }
  Wobble { kind: @kind, first_tick: @first_tick + first, samples }
}

// It's the same as `whole` in those ticks, and silent in all others.
pub spec fn Wobble.is_part_of(self, whole: Wobble, from: Int, until: Int) -> Bool {
  skipped = @first_tick - whole.first_tick
  @kind == whole.kind
    and (every tick: Int {
      @is_sounding(tick) == (whole.is_sounding(tick) and from <= tick < until)
    })
    and every i, sample in @samples {
      0 <= skipped + i < whole.samples.size and identical(sample, whole.samples[skipped + i])
    }
}

// A coin on edge only ticks. As it leans over, more of its rim meets the head.
fn sample_of(coin: Coin) -> Sample {
  lean = 1.0 - (F64(coin.tilt()) / F64(upright)).sqrt()
  Sample {
    strikes: F64(coin.phase.abs() * strikes_per_turn) / F64(full_turn),
    force: (0.05 + 0.17 * lean) * (0.7 + F64(coin.kind.radius_mm) / 50.0),
    pan: pan_of(coin.position.x),
  }
}

pub type Rattle {
  pub readonly wobble: Wobble,
  resonators: List<Resonator>,
  snares: Hiss,
  pub readonly strikes: Int,
  pub readonly has_ended: Bool = false,
}

pub fn Rattle.new(take wobble: Wobble, rate: F64) -> Rattle {
  claim identical(result.wobble, old wobble) and not result.has_ended

  metal = metal_partials.map(partial => Resonator(pitch_of(wobble.kind), partial, rate))
  head = head_partials.map(partial => Resonator(head_hz, partial, rate))
  snares = Hiss(0.012, rate, seed: Size(Int(wobble.kind)))

  // Strike 0 is the landing. A wobble that begins later has left that one behind, with its thump.
  next_strike = (wobble.samples.first()?.strikes else 0.0).ceil().to_int_clamped()
  Rattle { wobble, resonators: metal + head, snares, strikes: next_strike - 1 }
}

// Goes on with another version of its wobble, without a break in the sound.
pub fn Rattle.follow(edit self, take wobble: Wobble) {
  claim identical(self, Rattle { ..old self, wobble: old wobble })

  @wobble = wobble
}

// Adds the next sample, which falls `fraction` of the way through `tick`.
pub fn Rattle.play(edit self, tick: Int, fraction: F64, edit out: Stereo) {
  // The rattle adds nothing before its wobble begins, or once it has ended.
  claim if not @wobble.is_sounding(tick) { identical(out, old out) }
  claim identical(@wobble, old @wobble)

  // It ends only once, whatever wobble it's given to follow afterward.
  claim @has_ended == (old @has_ended or tick >= @wobble.first_tick + @wobble.samples.size - 1)
  claim if @has_ended { identical(out, old out) }

  at = tick - @wobble.first_tick
  if at >= @wobble.samples.size - 1 { @has_ended = true }

  // If the mixer has gone back to before the wobble begins, what's ringing dies away unheard.
  if at < 0 and @strikes >= 0 { _ = @ring() }
  if at < 0 or @has_ended { return }
  (now, next) = (@wobble.samples[at], @wobble.samples[at + 1])
  strikes = (now.strikes + (next.strikes - now.strikes) * fraction).floor().to_int_clamped()
  if strikes > @strikes {
    // No coin is quite true, so one side of its rim hits harder.
    force = if strikes % 2 == 0 { now.force } else { 0.7 * now.force }
    @strike(if @strikes < 0 { landing_force } else { force })
  }

  // The count goes back with the mixer, since a rattle that paused would seem to have ended.
  @strikes = strikes
  sample = @ring()

  // The last tick fades, since a sound that's simply cut would click.
  is_last = at == @wobble.samples.size - 2
  out.add(if is_last { sample * (1.0 - fraction) } else { sample }, now.pan)
}

fn Rattle.ring(edit self) -> F64 {
  var sample = @snares.next()
  for edit resonator in @resonators { sample += resonator.next() }
  sample
}

fn Rattle.strike(edit self, force: F64) {
  for edit resonator in @resonators { resonator.strike(force) }
  @snares.strike(0.8 * force)
}
