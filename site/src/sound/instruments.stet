// Everything that's struck once and left to ring.
import ./rattle
import ./resonator { Hiss, Partial, Resonator, Stereo }

// An instrument's noise starts at `hiss`, and fades in `hiss_seconds`.
pub table Instrument | hiss: F64 | hiss_seconds: F64 {
  bass               | 0.0       | 0.01
  guitar             | 0.0       | 0.01
  music_box          | 0.0       | 0.01
  bell               | 0.0       | 0.01
  clink              | 0.3       | 0.003
  slap               | 0.7       | 0.03
  cymbal             | 0.5       | 0.3
}

fn partials_of(instrument: Instrument) -> List<Partial> {
  match instrument {
    :bass => partials([(1.0, 1.0, 0.45), (2.0, 0.6, 0.3), (3.0, 0.3, 0.18), (4.0, 0.15, 0.1)])
    :guitar => partials([(1.0, 1.0, 0.2), (2.0, 0.4, 0.12), (3.0, 0.18, 0.07)])
    :music_box => partials([(1.0, 1.0, 0.55), (2.0, 0.12, 0.3), (4.0, 0.06, 0.08)])
    :bell => partials([(1.0, 1.0, 0.6), (2.0, 0.6, 0.45), (3.01, 0.25, 0.25), (5.4, 0.2, 0.1)])
    :clink =>
      rattle.metal_partials.map(partial => Partial { ..partial, seconds: 3.0 * partial.seconds })
    :slap =>
      rattle.head_partials.map(partial => Partial { ..partial, seconds: 2.0 * partial.seconds })
    :cymbal => partials([(1.0, 0.25, 0.5), (1.47, 0.2, 0.4), (2.09, 0.15, 0.35)])
  }
}

// Each row is a ratio, a gain and a time.
fn partials(rows: [(F64, F64, F64)]) -> List<Partial> {
  rows.map(((ratio, gain, seconds)) => Partial { ratio, gain, seconds })
}

// `fall_of` is the coin whose ending the note marks.
pub data Note {
  tick: Int,
  instrument: Instrument,
  hz: F64,
  gain: F64,
  pan: F64 = 0.0,
  fall_of: Int? = none,
}

// A coin falls only once, even if a press by hand moves its ending.
pub fn Note.is_same_as(self, other: Note) -> Bool {
  if @fall_of is none { return self == other }
  @fall_of == other.fall_of and @instrument == other.instrument
}

// After this many times its slowest fade, a note is some 70 dB down.
const fades_until_silent = 8.0

// A note that has been struck.
pub type Voice { resonators: List<Resonator>, hiss: Hiss, pan: F64, samples_left: Int }

pub fn Voice.new(note: Note, rate: F64) -> Voice {
  ringing = partials_of(note.instrument)
  var resonators = ringing.map(partial => Resonator(note.hz, partial, rate))
  for edit resonator in resonators { resonator.strike(note.gain) }
  var hiss = Hiss(note.instrument.hiss_seconds, rate, seed: Size(note.tick.abs()))
  hiss.strike(note.gain * note.instrument.hiss)
  samples_left = (ringing[0].seconds * fades_until_silent * rate).to_int_clamped()
  Voice { resonators, hiss, pan: note.pan, samples_left }
}

pub fn Voice.is_over(self) -> Bool { @samples_left <= 0 }

pub fn Voice.play(edit self, edit out: Stereo) {
  var sample = @hiss.next()
  for edit resonator in @resonators { sample += resonator.next() }
  out.add(sample, @pan)
  @samples_left -= 1
}
