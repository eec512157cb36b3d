import ../rules/house
import ../rules/pieces

const rate = 16_000
const samples_per_tick = rate / 200

// The loudest sample in each of the next ticks.
fn peaks(edit mixer: Mixer, ticks: Size) -> List<F32> {
  var block = List.filled(2 * samples_per_tick, F32(0.0)), found = List<F32>()
  for _ in 0..ticks {
    mixer.fill(edit block)
    found.push(block.map(sample => sample.abs()).max() else 0.0)
  }

  found
}

fn mixer_at(tick: F64) -> Mixer {
  var mixer = Mixer(F64(rate))
  mixer.seek(tick)
  mixer.load(grand_waltz())
  mixer
}

fn grand_waltz() -> Parts {
  Parts.of(Performance(:grand_waltz, pieces.targets(:grand_waltz), house.solution(:grand_waltz)))
}

test "a performance begins on its first beat, is well heard, never clips, and dies away" {
  set_time_limit(2m)
  var mixer = mixer_at(-20.0)
  heard = peaks(edit mixer, 4300)
  expect heard[..20].all(peak => peak == 0.0) and heard[20] > 0.05
  expect heard.any(peak => peak > 0.4) and heard.all(peak => peak < 0.9)
  expect heard[4250..].all(peak => peak == 0.0)
}

test "joining partway through doesn't play the notes that were missed" {
  var mixer = mixer_at(1000.0)
  _ = peaks(edit mixer, 1)
  expect mixer.voices.is_empty()
}

test "loading no parts stops the rattles and the band" {
  var mixer = mixer_at(400.0)
  expect peaks(edit mixer, 40).any(peak => peak > 0.0)
  mixer.load(Parts {})
  expect peaks(edit mixer, 400).all(peak => peak == 0.0)
}

test "loading the same parts again makes no break in the sound" {
  var steady = mixer_at(400.0), reloaded = mixer_at(400.0)
  expect peaks(edit steady, 55) == peaks(edit reloaded, 55)
  reloaded.load(grand_waltz())
  expect peaks(edit steady, 200) == peaks(edit reloaded, 200)
}
