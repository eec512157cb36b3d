// The two things that every sound here is made from.
import math { tau }

// One of the ways in which something rings: its frequency as a multiple of the lowest, how loud it
// is, and how long it takes to fade to about a third.
pub data Partial { ratio: F64, gain: F64, seconds: F64 }

// A fading sine wave, which is a point that spirals in toward the origin.
pub type Resonator { cos: F64, sin: F64, gain: F64, x: F64 = 0.0, y: F64 = 0.0 }

pub fn Resonator.new(hz: F64, partial: Partial, rate: F64) -> Resonator {
  angle = tau * hz * partial.ratio / rate
  fade = fade_per_sample(partial.seconds, rate)

  // A partial that's too high for the sample rate would come out as a lower, false one.
  gain = if angle < tau / 2.0 { partial.gain } else { 0.0 }
  Resonator { cos: angle.cos() * fade, sin: angle.sin() * fade, gain }
}

fn fade_per_sample(seconds: F64, rate: F64) -> F64 { (-1.0 / (seconds * rate)).exp() }

pub fn Resonator.strike(edit self, strength: F64) { @x += strength * @gain }

pub fn Resonator.next(edit self) -> F64 {
  x = @x * @cos - @y * @sin
  @y = @x * @sin + @y * @cos
  @x = x
  @y
}

// Fading noise with its low end taken out, for snare wires and cymbals.
pub type Hiss { fade: F64, seed: Int, level: F64 = 0.0, last: F64 = 0.0 }

pub fn Hiss.new(seconds: F64, rate: F64, seed: Size) -> Hiss {
  Hiss { fade: fade_per_sample(seconds, rate), seed: 1 + seed * 7919 % 1_000_003 }
}

pub fn Hiss.strike(edit self, strength: F64) { @level += strength }

pub fn Hiss.next(edit self) -> F64 {
  // This is the Park-Miller generator, whose numbers are small enough to be quick in JavaScript.
  @seed = @seed * 48_271 % 2_147_483_647
  white = F64(@seed) / 1_073_741_824.0 - 1.0
  bright = white - 0.5 * @last
  @last = white
  @level *= @fade
  bright * @level
}

// One sample for each ear.
pub data Stereo { left: F64 = 0.0, right: F64 = 0.0 }

// `pan` runs from -1, on the left, to 1.
pub fn Stereo.add(edit self, sample: F64, pan: F64) {
  @left += sample * (1.0 - pan) / 2.0
  @right += sample * (1.0 + pan) / 2.0
}

test "a resonator rings at its frequency, and fades as fast as it's told" {
  var resonator = Resonator(220.0, Partial { ratio: 2.0, gain: 1.0, seconds: 0.5 }, 8000.0)
  resonator.strike(1.0)
  var rises = 0, last = 0.0
  for _ in 0..4000 {
    sample = resonator.next()
    if last <= 0.0 < sample { rises += 1 }
    last = sample
  }

  expect 220 <= rises <= 221
  expect resonator.x.hypot(resonator.y).is_near(0.368, 0.001)
}
