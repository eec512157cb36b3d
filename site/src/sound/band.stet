// Arranges all the notes of a performance: the waltz, the bells, and the coins' knocks and falls.
import ../rules/knocks { Knock }
import ../rules/matching { Ending }
import ../rules/meter { beats_per_bar, tick_of }
import ../rules/performance { Performance }
import ../rules/score
import ../rules/take { Take }
import ./instruments { Note }
import ./rattle { head_hz, pan_of, pitch_of }
import ./tunes { Bar, bars_of }

// The bass plays in the octave up from E2, and the guitar in the one up from G3.
const lowest_bass = 40
const lowest_guitar = 55

// In the order that they're played.
pub fn notes_of(performance: Performance) -> List<Note> {
  var notes = count_in() + waltz(performance)
  for knock in performance.run.knocks { notes.append(clinks(performance.run, knock)) }
  for ending in performance.endings { notes.append(fall(performance.run, ending)) }
  notes.sorted_by(note => note.tick)
}

// This comes before the first beat, so it's heard only by a player who starts a bar early.
fn count_in() -> List<Note> {
  List.filled_by(beats_per_bar, i => Note {
    tick: tick_of(i - beats_per_bar),
    instrument: :slap,
    hz: 900.0,
    gain: 0.25,
  })
}

// If the coins outlast the tune, the band vamps on its last bar.
fn waltz(performance: Performance) -> List<Note> {
  bars = bars_of(performance.piece)
  var notes = List<Note>(), pitch = 0
  for beat in 0..performance.final_beat() {
    bar = bars[min(beat / beats_per_bar, bars.size - 1)]
    notes.append(oom_pah_pah(bar, beat))
    new_pitch = bar.melody[beat % beats_per_bar]
    pitch = new_pitch else pitch
    if performance.targets.any(target => target == beat) {
      notes.push(Note { tick: tick_of(beat), instrument: :bell, hz: hz_of(pitch), gain: 0.26 })
    } else if new_pitch is not none {
      notes.push(Note {
        tick: tick_of(beat),
        instrument: :music_box,
        hz: hz_of(pitch),
        gain: 0.11,
        pan: 0.25,
      })
    }
  }

  notes + last_chord(bars[bars.size - 1], tick_of(performance.final_beat()))
}

fn oom_pah_pah(bar: Bar, beat: Int) -> List<Note> {
  if beat % beats_per_bar == 0 { [oom(bar, tick_of(beat))] } else { strum(bar, tick_of(beat), 1) }
}

fn oom(bar: Bar, tick: Int) -> Note {
  Note { tick, instrument: :bass, hz: hz_of(in_octave(bar.chord[0], lowest_bass)), gain: 0.26 }
}

// `spread` is the ticks from one string to the next.
fn strum(bar: Bar, tick: Int, spread: Int) -> List<Note> {
  pitches = bar.chord.map(semitone => in_octave(semitone, lowest_guitar)).sorted()
  List.filled_by(pitches.size, i => Note {
    tick: tick + i * spread,
    instrument: :guitar,
    hz: hz_of(pitches[i]),
    gain: 0.085,
    pan: -0.3,
  })
}

fn last_chord(bar: Bar, tick: Int) -> List<Note> {
  rolled = strum(bar, tick, 12)
  rolled
    + rolled.map(note => Note { ..note, instrument: :music_box, hz: 2.0 * note.hz })
    + [oom(bar, tick)]
}

// A graze is as loud as the lightest blow.
fn clinks(run: Take, knock: Knock) -> List<Note> {
  gain = match knock.impact {
    :blow(speed) => min(F64(speed) / 400_000.0, 0.4)
    :graze => 0.075
  }

  [knock.first, knock.second].map(coin => Note {
    tick: knock.tick,
    instrument: :clink,
    hz: pitch_of(run.tosses[coin].kind),
    gain,
    pan: pan_of(knock.place.x),
  })
}

// A coin slaps the head as it falls, and one that's on the beat earns a cymbal.
fn fall(run: Take, ending: Ending) -> List<Note> {
  pan = pan_of(run.coins_at(ending.tick)[ending.coin].position.x)
  slap = Note {
    tick: ending.tick,
    instrument: :slap,
    hz: head_hz,
    gain: 0.5,
    pan,
    fall_of: ending.coin,
  }

  if score.points_of(ending) < 100 { return [slap] }
  [slap, Note { ..slap, instrument: :cymbal, hz: 4200.0, gain: 0.1 }]
}

fn in_octave(semitone: Int, lowest: Int) -> Int { lowest + (semitone - lowest).floor_mod(12) }

fn hz_of(pitch: Int) -> F64 { 440.0 * (F64(pitch - 69) / 12.0).exp2() }
