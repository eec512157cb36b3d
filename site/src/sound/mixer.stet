// Turns a performance into samples. This runs on the browser's audio thread.
import ../rules/meter { ms_per_tick, ticks_per_second }
import ../rules/performance { Performance }
import ./band
import ./drift { Drift }
import ./instruments { Note, Voice }
import ./rattle { Rattle, Wobble }
import ./resonator { Stereo }

// All that there is to play.
pub data Parts { notes: List<Note> = [], wobbles: List<Wobble> = [] }

pub fn Parts.of(performance: Performance) -> Parts {
  // Each coin has a rattle of its own.
  claim result.wobbles.size == performance.run.tosses.size
  claim every coin, wobble in result.wobbles { wobble.is_of(performance.run, coin) }

  wobbles = List.filled_by(performance.run.tosses.size, coin => Wobble.of(performance.run, coin))
  Parts { notes: band.notes_of(performance), wobbles }
}

// Just what sounds from the tick `from` until the tick `until`.
pub fn Parts.between(self, from: Int, until: Int) -> Parts {
  claim every note in result.notes { from <= note.tick < until }
  claim identical(result.notes, @notes.filter(note => from <= note.tick < until))
  claim result.wobbles.size == @wobbles.size
  claim every i, wobble in result.wobbles { wobble.is_part_of(@wobbles[i], from, until) }

  Parts {
    notes: @notes.filter(note => from <= note.tick < until),
    wobbles: @wobbles.map(wobble => wobble.between(from, until)),
  }
}

// `now` is in ticks, and the notes before `first_tick` were over when it began. `spent` has those
// that were struck or skipped since, and `upcoming` has the next note last. `checked_at` is what
// `now` was when it was last compared with the picture.
pub type Mixer {
  rate: F64,
  now: F64 = 0.0,
  first_tick: Int = 0,
  checked_at: F64 = 0.0,
  drift: Drift = Drift(),
  spent: List<Note> = [],
  upcoming: List<Note> = [],
  voices: List<Voice> = [],
  rattles: List<Rattle> = [],
}

// It has a rattle for each of these wobbles, and no others.
spec fn Mixer.plays(self, wobbles: [Wobble]) -> Bool {
  @rattles.size == wobbles.size
    and every i, wobble in wobbles { identical(@rattles[i].wobble, wobble) }
}

// No rattle that had ended has started again.
spec fn stay_ended(before: [Rattle], after: [Rattle]) -> Bool {
  every i in 0..min(before.size, after.size) { after[i].has_ended or not before[i].has_ended }
}

pub fn Mixer.new(rate: F64) -> Mixer { Mixer { rate } }

pub fn Mixer.seek(edit self, tick: F64) {
  claim identical(@now, tick)

  @now = tick
  @first_tick = tick.ceil().to_int_clamped()
}

// Goes on from the same moment with other parts. Notes that have been struck are left to ring.
// The mixer runs ahead of the player, so a press can add a note that's already due. That's struck
// at once.
pub fn Mixer.load(edit self, parts: Parts) {
  claim @plays(parts.wobbles) and stay_ended(old @rattles, @rattles)
  claim identical(@now, old @now) and identical(@rate, old @rate)

  @upcoming = parts.notes.filter(note => @is_owed(note)).reversed()
  @rattles.truncate(parts.wobbles.size)
  for i, wobble in parts.wobbles {
    invariant i <= @rattles.size <= parts.wobbles.size

    if i < @rattles.size {
      @rattles[i].follow(wobble)
    } else {
      @rattles.push(Rattle(wobble, @rate))
    }
  }
}

fn Mixer.is_owed(self, note: Note) -> Bool {
  note.tick >= @first_tick and not @spent.any(spent => spent.is_same_as(note))
}

// `due` is the tick that it should have reached, to be heard in step with the picture.
pub fn Mixer.keep_step(edit self, due: F64) {
  claim identical(@rattles, old @rattles) and identical(@voices, old @voices)

  // While the device is stalled, there's no telling how late the sound will be.
  if @now == @checked_at { return }
  late_ms = ((due - @now) * F64(ms_per_tick)).round().to_int_clamped()
  if @drift.add(late_ms) is some(ms) { @skip_to(@now + F64(ms) / F64(ms_per_tick)) }
  @checked_at = @now
}

// Goes on from a later moment or an earlier one. The notes that it passes over are dropped, and
// going back brings none of them back.
fn Mixer.skip_to(edit self, tick: F64) {
  claim identical(@now, tick) and identical(@rate, old @rate)
  claim identical(@rattles, old @rattles) and identical(@voices, old @voices)
  claim identical(@upcoming, (old @upcoming).filter(note => not is_before(note, tick)))
  claim identical(@spent, old @spent + (old @upcoming).filter(note => is_before(note, tick)))

  @now = tick
  @spent.append(@upcoming.filter(note => is_before(note, tick)))
  @upcoming.retain(note => not is_before(note, tick))
}

fn is_before(note: Note, tick: F64) -> Bool { F64(note.tick) < tick }

// The block's samples are for the left and the right in turn.
pub fn Mixer.fill(edit self, edit block: [F32]) {
  claim @plays((old @rattles).map(rattle => rattle.wobble)) and stay_ended(old @rattles, @rattles)

  for at in 0..block.size / 2 {
    out = @next()
    block[2 * at] = limited(out.left)
    block[2 * at + 1] = limited(out.right)
  }

  @voices.retain(voice => not voice.is_over())
}

fn Mixer.next(edit self) -> Stereo {
  // A second's samples take 200 ticks, whatever the rate.
  claim identical(@now, old @now + 200.0 / @rate) and identical(@rate, old @rate)
  claim @plays((old @rattles).map(rattle => rattle.wobble)) and stay_ended(old @rattles, @rattles)

  // Apart from the notes, there's silence unless a coin is spinning at this very tick.
  spec this_tick = (old @now).floor().to_int_clamped()
  claim if @voices.is_empty()
      and every rattle in @rattles { not rattle.wobble.is_sounding(this_tick) } {
    identical(result, Stereo {})
  }

  tick = @now.floor().to_int_clamped()
  while not @upcoming.is_empty() and @upcoming[@upcoming.size - 1].tick <= tick {
    if @upcoming.pop() is some(note) {
      @voices.push(Voice(note, @rate))
      @spent.push(note)
    }
  }

  var out = Stereo {}
  for edit voice in @voices { voice.play(edit out) }
  for edit rattle in @rattles { rattle.play(tick, @now - F64(tick), edit out) }
  @now += F64(ticks_per_second) / @rate
  out
}

// Rounds off the peaks, so that six coins at once can't clip.
fn limited(sample: F64) -> F32 { F32(sample / (1.0 + sample * sample).sqrt()) }
