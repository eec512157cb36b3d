// Plays the stage's performance, or a study, through Web Audio. Those keep the time, so the game
// goes on just the same in a browser that has no sound.
import browser
import worker { Kept }
import ./audio
import ./rules/meter { ms_per_tick }
import ./sound/drift { reading_interval }
import ./sound/mixer { Mixer, Parts }
import ./stage
import ./studying

// This is long enough for the last chord to fade.
const ring_out = 4s

// A study opens in silence, so it cuts off whatever is still ringing.
task play_take {
  run while not audio.is_muted and not studying.is_open
  restart on stage.first_beat_at

  first_beat_at = stage.first_beat_at else return
  if not stage.is_playing { return }
  var player = await join_in(first_beat_at) else return

  // By hand, each press changes what's to come.
  while stage.is_playing {
    (played, revision) = (stage.latest else return, stage.revision)
    await player.play(
      Parts.of(played.performance),
      is_outdated: () => not stage.is_playing or stage.revision != revision,
    )
  }

  // The rattles stop with the take, and the notes are left to ring.
  await player.load(Parts {})
  await sleep(ring_out)
}

// Each Play has a player of its own, which falls silent at once when this stops.
task play_study {
  run while not audio.is_muted
  restart on studying.playback

  playback = studying.playback else return
  study = studying.study else return
  var player = await join_in(playback.first_beat_at) else return

  // If the sound was muted at first, it joins later. It's given nothing from past the study's end,
  // since the page may be too busy to stop it there.
  from = max(playback.from, player.joined_at.ceil().to_int_clamped())
  parts = Parts.of(study.played.performance).between(from, study.end)
  await player.play(parts, end: study.end, is_outdated: () => false)
}

// A mixer on the audio thread, which follows a picture whose tick 0 is at `first_beat_at`. It began
// at the tick `joined_at`.
type Player { context: AudioContext, mixer: Kept<Mixer>, first_beat_at: F64, joined_at: F64 }

fn join_in(first_beat_at: F64) -> Player? {
  (context, mixer) = try await audio.connect()
  joined_at = tick_due(context, first_beat_at)
  var player = Player { context, mixer, first_beat_at, joined_at }
  await player.mixer.run((edit it) => it.seek(joined_at))
  player
}

// Plays these parts in step with the picture, until they're outdated or the tick `end` is due.
fn Player.play(edit self, parts: Parts, is_outdated: fn() -> Bool, end: Int? = none) {
  await @load(parts)
  while not is_outdated() {
    due = tick_due(@context, @first_beat_at)
    if end is some(tick) and due >= F64(tick) { return }
    await @mixer.run((edit it) => it.keep_step(due))
    await race(() => await sleep(reading_interval), () => await until is_outdated())
  }
}

fn Player.load(edit self, parts: Parts) { await @mixer.run((edit it) => it.load(parts)) }

// Sound takes a while to reach the ear, so the mixer runs that far ahead of the picture.
fn tick_due(context: AudioContext, first_beat_at: F64) -> F64 {
  (window.performance.now() + delay_ms(context) - first_beat_at) / F64(ms_per_tick)
}

// Not every browser reports both parts of the delay.
fn delay_ms(context: AudioContext) -> F64 {
  in_browser = if context.supports("baseLatency") { context.base_latency } else { 0.0 }
  in_device = if context.supports("outputLatency") { context.output_latency } else { 0.0 }
  1000.0 * (in_browser + in_device)
}
