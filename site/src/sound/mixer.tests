import random
import ../rules/hand { Hand }
import ../rules/house
import ../rules/mint { Kind }
import ../rules/pieces
import ../rules/plan { Plan }
import ../rules/toss { Spot, Toss }
import ./drift
import ./instruments { Instrument }

const rate = 16_000
const samples_per_tick = rate / 200

// The loudest sample in each of the next ticks.
fn peaks(edit mixer: Mixer, ticks: Size) -> List<F32> {
  var block = List.filled(2 * samples_per_tick, F32(0.0)), found = List<F32>()
  for _ in 0..ticks {
    mixer.fill(edit block)
    found.push(block.map(sample => sample.abs()).max() else 0.0)
  }

  found
}

fn mixer_at(tick: F64) -> Mixer {
  var mixer = Mixer(F64(rate))
  mixer.seek(tick)
  mixer.load(grand_waltz())
  mixer
}

fn grand_waltz() -> Parts {
  Parts.of(Performance(:grand_waltz, pieces.targets(:grand_waltz), house.solution(:grand_waltz)))
}

test "a performance begins on its first beat, is well heard, never clips, and dies away" {
  set_time_limit(2m)
  var mixer = mixer_at(-20.0)
  heard = peaks(edit mixer, 4300)
  expect heard[..20].all(peak => peak == 0.0) and heard[20] > 0.05
  expect heard.any(peak => peak > 0.4) and heard.all(peak => peak < 0.9)
  expect heard[4250..].all(peak => peak == 0.0)
}

test "joining partway through doesn't play the notes that were missed" {
  var mixer = mixer_at(1000.0)
  _ = peaks(edit mixer, 1)
  expect mixer.voices.is_empty()
}

test "loading no parts stops the rattles and the band" {
  var mixer = mixer_at(400.0)
  expect peaks(edit mixer, 40).any(peak => peak > 0.0)
  mixer.load(Parts {})
  expect peaks(edit mixer, 400).all(peak => peak == 0.0)
}

test "loading the same parts again makes no break in the sound" {
  var steady = mixer_at(400.0), reloaded = mixer_at(400.0)
  expect peaks(edit steady, 55) == peaks(edit reloaded, 55)
  reloaded.load(grand_waltz())
  expect peaks(edit steady, 200) == peaks(edit reloaded, 200)
}

// Browsers run at the device's rate. At some of these a tick isn't a whole number of samples.
const device_rates = [8000, 22_050, 44_100, 48_000, 96_000]

// Begins half a sample in, so that no sample falls on the very edge of a tick.
fn mixer_of(parts: Parts, device_rate: Int, tick: Int = 0) -> Mixer {
  var mixer = Mixer(F64(device_rate))
  mixer.seek(F64(tick) + 0.5 / F64(device_rate))
  mixer.load(parts)
  mixer
}

fn rattles_of(tosses: [Toss]) -> Parts {
  Parts { wobbles: Parts.of(Performance(:encore, [], tosses)).wobbles }
}

// From when until when each stretch of sound lasts, in ticks, going by the count of samples alone.
fn stretches(edit mixer: Mixer, device_rate: Int, ticks: Int) -> List<(Int, Int)> {
  var block = List.filled(2 * 128, F32(0.0)), found = List<(Int, Int)>()
  for first in 0..ticks * device_rate / 200 by 128 {
    mixer.fill(edit block)
    for at, sample in block {
      if sample == 0.0 { continue }
      tick = (first + at / 2) * 200 / device_rate
      if found.last() is some((_, until)) and until >= tick {
        found[found.size - 1].1 = tick + 1
      } else {
        found.push((tick, tick + 1))
      }
    }
  }

  found
}

fn light_toss(kind: Kind, x: Int, y: Int, landing: Int = 0) -> Toss {
  Toss { kind, spin: 300, spot: Spot { x, y }, landing }
}

test "each of six coins is heard from its landing to its ending, at any sample rate" {
  set_time_limit(2m)

  // Each lands after the one before has fallen.
  tosses = [
    light_toss(:ducat, -90, 0, landing: 10),
    light_toss(:heller, 90, 0, landing: 500),
    light_toss(:thaler, 45, 80, landing: 900),
    light_toss(:kreuzer, -45, -80, landing: 1750),
    light_toss(:florin, -45, 80, landing: 2200),
    light_toss(:groschen, 45, -80, landing: 2950),
  ]
  endings = Performance(:encore, [], tosses).run.endings
  device_rate = each(device_rates)
  var mixer = mixer_of(rattles_of(tosses), device_rate)
  expect stretches(edit mixer, device_rate, 3700)
    == List.filled_by(6, coin => (Int(tosses[coin].landing), endings[coin]))
}

test "a note is struck on its tick, at any sample rate" {
  device_rate = each(device_rates)
  notes = [1, 900].map(tick => Note { tick, instrument: :slap, hz: 200.0, gain: 0.5 })
  var mixer = mixer_of(Parts { notes }, device_rate)
  expect stretches(edit mixer, device_rate, 1000).map(stretch => stretch.0) == [1, 900]
}

test "the mix is the sum of its six rattles and its note, each as it sounds alone" {
  set_time_limit(2m)
  device_rate = each(22_050, 48_000)
  bell = Note { tick: 1650, instrument: :bell, hz: 880.0, gain: 0.26 }
  wobbles = rattles_of(Kind.all.map(kind => Toss {
    kind,
    spin: 700,
    spot: Spot { x: 35 * Int(kind) - 90, y: 0 },
    landing: 1600 + Int(kind),
  })).wobbles

  var mixer = mixer_of(Parts { notes: [bell], wobbles }, device_rate, tick: 1600)
  var rattles = wobbles.map(wobble => Rattle(wobble, F64(device_rate)))
  var voice = Voice(bell, F64(device_rate))
  for sample in 0..device_rate {
    time = 1600.0 + (F64(sample) * 200.0 + 0.5) / F64(device_rate)
    tick = time.floor().to_int_clamped()
    var sum = Stereo {}
    if tick >= bell.tick { voice.play(edit sum) }
    for edit rattle in rattles { rattle.play(tick, time - F64(tick), edit sum) }
    mixed = mixer.next()
    expect mixed.left.is_near(sum.left, 1e-6) and mixed.right.is_near(sum.right, 1e-6)
  }
}

test "a block has the left ear first" {
  var mixer = mixer_of(rattles_of([light_toss(:ducat, -90, 0)]), 48_000), block = [F32(0.0); 2]
  mixer.fill(edit block)
  expect block[0].abs() > 2.0 * block[1].abs()
}

test "a coin that's let go is heard from then on, and not from when it would have slipped" {
  var mixer = mixer_of(rattles_of([light_toss(:ducat, 0, 0, landing: 450)]), rate)
  expect stretches(edit mixer, rate, 200).is_empty()
  mixer.load(rattles_of([light_toss(:ducat, 0, 0, landing: 200)]))

  // These ticks count from the letting go. In the middle, this ducat lasts 375.
  expect stretches(edit mixer, rate, 800) == [(0, 375)]
}

test "a coin that's let go onto another cuts that one's rattle short" {
  heller = light_toss(:heller, 0, 0)
  var mixer = mixer_of(rattles_of([heller, light_toss(:thaler, 0, 0, landing: 450)]), rate)
  _ = stretches(edit mixer, rate, 200)
  knocked = rattles_of([heller, light_toss(:thaler, 0, 0, landing: 200)])

  // With the thaler left out of the mix, the heller stops at once. It had 50 ticks left.
  mixer.load(Parts { wobbles: knocked.wobbles[..1].list() })
  expect stretches(edit mixer, rate, 800) == [(0, 1)]
}

test "a note is struck just once, at whichever sample the parts are loaded again" {
  parts = Parts { notes: [Note { tick: 1, instrument: :bell, hz: 880.0, gain: 0.26 }] }
  for reload_at in 0..2 * samples_per_tick {
    var mixer = mixer_of(parts, rate)
    for sample in 0..3 * samples_per_tick {
      if sample == reload_at { mixer.load(parts) }
      _ = mixer.next()
    }

    expect (reload_at, mixer.voices.size) == (reload_at, 1)
  }
}

// A press by hand, and the tosses as they are after it.
data Press { tick: Int, tosses: List<Toss> }

fn parts_after(press: Press) -> Parts {
  Parts.of(Performance(:crowded_floor, [6, 9], press.tosses))
}

// Plays the parts that `keep` leaves, `delay` ticks ahead of the presses, as the speaker does. The
// first press begins the take. Returns how many notes were struck, and whether each tick had sound.
fn play_ahead(presses: [Press], delay: Int, keep: fn(Parts) -> Parts) -> (Int, List<Bool>) {
  var mixer = mixer_of(keep(parts_after(presses[0])), 200), heard = List<Bool>()
  for tick in 0..3700 {
    for press in presses[1..] {
      if press.tick + delay == tick { mixer.load(keep(parts_after(press))) }
    }

    heard.push(mixer.next() != Stereo {})
  }

  (mixer.voices.size, heard)
}

fn only(instrument: Instrument, parts: Parts) -> Parts {
  Parts { notes: parts.notes.filter(note => note.instrument == instrument) }
}

fn times_struck(instrument: Instrument, presses: [Press], delay: Int) -> Int {
  play_ahead(presses, delay, parts => only(instrument, parts)).0
}

test "a coin that's let go onto another is heard to clink, and that one to fall" {
  presses = [(0, 450), (200, 200)].map(((tick, landing)) => Press {
    tick,
    tosses: [light_toss(:heller, 0, 0), light_toss(:thaler, 25, 0, landing: landing)],
  })

  clinks = only(:clink, parts_after(presses[1])).notes
  expect clinks[0].tick == 201
  expect (times_struck(:slap, presses, 8), times_struck(:clink, presses, 8)) == (2, clinks.size)
}

// Four coins land close together, and are let go in the last few beats before they'd slip.
fn crowded_presses(seed: u32) -> List<Press> {
  var rng = random.new(seed), tosses = List<Toss>(), ticks = List<Int>()
  for cue, kind in Kind.all[..4] {
    tosses.push(light_toss(kind, rng.below(61) - 30, rng.below(61) - 30, landing: 150 * cue))
    ticks.push(800 + rng.below(550))
  }

  var hand = Hand(Plan.for_piece(:crowded_floor, tosses))
  var presses: List<Press> = [Press { tick: 0, tosses: hand.tosses }]
  for tick in ticks.sorted() {
    if hand.let_go(tick) { presses.push(Press { tick, tosses: hand.tosses }) }
  }

  presses
}

test "by hand, with any delay, each coin falls once, each bell rings once, and no knock is lost" (
  seed: u32,
  delay: u8,
) {
  presses = crowded_presses(seed)
  expect times_struck(:slap, presses, delay) == 4
  expect times_struck(:bell, presses, delay) == 2

  // A clink that has been played can't be taken back, though a press then heads its knock off.
  clinks = only(:clink, parts_after(presses[4])).notes
  expect times_struck(:clink, presses, delay) >= clinks.size
}

test "a rattle that has been heard to end doesn't start again when a press saves its coin" {
  presses = [(0, 1350), (941, 941)].map(((tick, landing)) => Press {
    tick,
    tosses: [
      Toss { kind: :florin, spin: 360, spot: Spot { x: 24, y: 17 }, landing: 868 },
      Toss { kind: :ducat, spin: 305, spot: Spot { x: 11, y: -9 }, landing: 718 },
      Toss { kind: :thaler, spin: 600, spot: Spot { x: 30, y: 26 }, landing: 718 },
      Toss { kind: :groschen, spin: 445, spot: Spot { x: 26, y: -5 }, landing },
    ],
  })

  // The sound is at tick 965 when the press puts the florin's ending off.
  expect presses.map(press => Performance(:encore, [], press.tosses).run.endings[0]) == [955, 985]
  (_, heard) = play_ahead(presses, 24, parts => Parts { wobbles: parts.wobbles[..1].list() })
  expect heard[954] and not heard[955..].has(true)
}

test "a part of a rattle is heard just within it, however early the mixer starts" {
  // The ducat spins from tick 100 to tick 475.
  whole = rattles_of([light_toss(:ducat, 0, 0, landing: 100)])
  (from, until) = (each(0, 100, 101, 300, 475, 500), each(100, 400, 475, 900))
  var mixer = mixer_of(whole.between(from, until), rate)
  heard = stretches(edit mixer, rate, 900)
  if max(from, 100) >= min(until, 475) {
    expect heard.is_empty()
  } else {
    // A coin that's already spinning is first heard at its next strike, within 0.1 s.
    [(start, end)] = heard else panic("heard {heard.size} stretches")
    expect end == min(until, 475)
      and if from <= 100 { start == 100 } else { from <= start <= from + 20 }
  }
}

test "a rattle that's joined partway has no thump, and strikes just when the whole one does" (
  late: u8,
) {
  whole = rattles_of([light_toss(:ducat, -60, 0)])
  from = 1 + Int(late)
  var joined = mixer_of(whole.between(from, 999), rate, tick: from), steady = mixer_of(whole, rate)
  thump = peaks(edit steady, from)[0]
  for _ in 0..60 {
    expect peaks(edit joined, 1)[0] < 0.8 * thump
    _ = peaks(edit steady, 1)
    expect joined.rattles[0].strikes == steady.rattles[0].strikes
  }
}

test "a part that begins at a knock has that knock's clinks first, and no note from before" {
  whole = Parts.of(Performance(:cutting_in, [3, 9], house.solution(:cutting_in)))
  var mixer = mixer_of(whole.between(417, 444), rate, tick: 307)
  expect stretches(edit mixer, rate, 300)[0].0 == 110
  expect mixer.spent.map(note => (note.tick, note.instrument)) == [(417, :clink), (417, :clink)]
}

fn bells_on(ticks: [Int]) -> Parts {
  Parts { notes: ticks.map(tick => Note { tick, instrument: :bell, hz: 880.0, gain: 0.26 }) }
}

test "a skip drops just the notes that it passes over, even if they're loaded again" {
  parts = bells_on([5, 20, 39, 40, 60])
  var mixer = mixer_of(parts, 200), struck_at = List<Int>()
  for step in 0..50 {
    if step == 10 { mixer.skip_to(40.0) }
    if step == 11 and each(false, true) { mixer.load(parts) }
    before = mixer.voices.size
    _ = mixer.next()
    for _ in before..mixer.voices.size { struck_at.push(step) }
  }

  expect struck_at == [5, 10, 30]
}

// A take that's heard for so many ticks, and then skips by so many.
data Leg { ticks: u8, skip: i8, is_reloaded: Bool }

test "however the mixer skips, no bell rings twice and no rattle starts again" (legs: List<Leg>) {
  // The ducat spins from tick 100 to tick 475.
  ticks = List.filled_by(20, i => 40 * i + 1)
  parts = Parts { ..bells_on(ticks), wobbles: rattles_of([light_toss(:ducat, 0, 0, 100)]).wobbles }
  var mixer = mixer_of(parts, 200), furthest = -1, bells = 0
  for leg in legs {
    for _ in 0..leg.ticks {
      tick = mixer.now.floor().to_int_clamped()
      if tick > furthest and ticks.has(tick) { bells += 1 }
      furthest = max(furthest, tick)
      has_ended = mixer.rattles[0].has_ended

      // Only the rattle is heard, since each bell is stilled as it's struck.
      mixer.voices.clear()
      out = mixer.next()
      bells -= mixer.voices.size
      expect bells == 0
      if mixer.voices.is_empty() {
        expect (out != Stereo {}) == (100 <= tick < 475 and not has_ended)
      }
    }

    mixer.skip_to(mixer.now + F64(leg.skip))
    furthest = max(furthest, mixer.now.floor().to_int_clamped())
    if leg.is_reloaded { mixer.load(parts) }
  }
}

test "a rattle that's taken back goes on striking" {
  var mixer = mixer_of(rattles_of([light_toss(:ducat, 0, 0)]), rate)
  before = peaks(edit mixer, 360)
  mixer.skip_to(300.0)
  after = peaks(edit mixer, 60)
  for from in [15, 30, 45] {
    expect after[from..from + 15].sum() > 0.8 * before[300 + from..315 + from].sum()
  }
}

test "a rattle that's taken back to before its landing doesn't thump again" {
  var mixer = mixer_of(rattles_of([light_toss(:ducat, 0, 0)]), rate)
  thump = peaks(edit mixer, 1)[0]
  mixer.skip_to(-30.0)
  expect peaks(edit mixer, 40).all(peak => peak < thump / 20.0)
}

// The device stalls for `stall_ms`, takes on another delay, and then runs for a while.
data Spell { stall_ms: u8, delay_ms: u8, run_ms: u8 }

// A mixer on a device that takes a sample each millisecond, and how many times it has skipped.
data Rig { mixer: Mixer, ms: Int = 0, delay_ms: Int = 0, skips: Int = 0 }

fn rig() -> Rig { Rig { mixer: Mixer(1000.0) } }

fn Rig.late_ms(self) -> F64 { F64(@ms + @delay_ms) - 5.0 * @mixer.now }

// Each reading is off by up to `jitter_ms` either way.
fn Rig.run(edit self, ms: Int, is_stalled: Bool = false, jitter_ms: Int = 0, seed: u32 = 0) {
  var rng = random.new(seed)
  for _ in 0..ms {
    if not is_stalled { _ = @mixer.next() }
    @ms += 1
    if @ms % drift.reading_interval.ms() != 0 { continue }
    before = @mixer.now
    @mixer.keep_step(F64(@ms + @delay_ms + rng.below(2 * jitter_ms + 1) - jitter_ms) / 5.0)
    if @mixer.now != before { @skips += 1 }
  }
}

test "a slip of 50 ms is left alone, and one of 51 is made up exactly, in one skip" {
  var device = rig()
  device.run(each(0, 10, 333))
  slip_ms = each(-5000, -51, -50, 50, 51, 5000)
  device.delay_ms = slip_ms
  device.run(200)
  expect device.late_ms().is_near(if slip_ms.abs() > 50 { 0.0 } else { F64(slip_ms) }, 0.01)
  device.run(2000)
  expect device.skips == Int(slip_ms.abs() > 50)
}

test "a stall of any length is made up exactly, in one skip once it's over" (more_ms: u8) {
  var device = rig()
  device.run(1000)
  device.run(51 + 7 * Int(more_ms), is_stalled: true)
  expect device.skips == 0
  device.run(200)
  expect device.skips == 1 and device.late_ms().is_near(0.0, 0.01)
}

test "readings that jitter by up to 50 ms cause no skip" (seed: u32) {
  var device = rig()
  device.run(5000, jitter_ms: 50, seed: seed)
  expect device.skips == 0
}

test "whatever the device has done, the sound is in step 0.3 s later" (spells: List<Spell>) {
  var device = rig()
  for spell in spells {
    device.run(spell.stall_ms, is_stalled: true)
    device.delay_ms = spell.delay_ms
    device.run(spell.run_ms)
  }

  device.run(300)
  expect device.late_ms().abs() <= 50.01
}
