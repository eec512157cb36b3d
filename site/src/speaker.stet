// Plays the stage's performance, or a study, through Web Audio. Those keep the time, so the game
// goes on just the same in a browser that has no sound.
import browser
import ./audio
import ./rules/meter { ms_per_tick }
import ./sound/drift { reading_interval }
import ./sound/mixer { Parts }
import ./stage
import ./studying

// This is long enough for the last chord to fade.
const ring_out = 4s

// A study opens in silence, so it cuts off whatever is still ringing.
task play {
  run while not audio.is_muted and not studying.is_open
  restart on stage.first_beat_at

  first_beat_at = stage.first_beat_at else return
  if not stage.is_playing { return }
  (context, kept) = await audio.connect() else return
  var mixer = kept
  tick = tick_due(context, first_beat_at)
  await mixer.run((edit it) => it.seek(tick))

  while stage.is_playing {
    (parts, revision) = (Parts.of(stage.latest?.performance else return), stage.revision)
    await mixer.run((edit it) => it.load(parts))
    while is_current(revision) {
      due = tick_due(context, first_beat_at)
      await mixer.run((edit it) => it.keep_step(due))
      await race(() => await sleep(reading_interval), () => await until not is_current(revision))
    }
  }

  await mixer.run((edit it) => it.load(Parts {}))
  await sleep(ring_out)
}

// Each Play has a mixer of its own, which falls silent when this stops.
task play_study {
  run while not audio.is_muted
  restart on studying.playback

  playback = studying.playback else return
  study = studying.study else return
  (context, kept) = await audio.connect() else return
  var mixer = kept
  whole = Parts.of(study.played.performance)
  tick = tick_due(context, playback.first_beat_at)

  // If the sound was muted at first, it joins later.
  parts = whole.between(max(playback.from, tick.ceil().to_int_clamped()), study.end)
  await mixer.run((edit it) => {
    it.seek(tick)
    it.load(parts)
  })

  loop {
    due = tick_due(context, playback.first_beat_at)
    if due >= F64(study.end) { return }
    await mixer.run((edit it) => it.keep_step(due))
    await sleep(reading_interval)
  }
}

fn is_current(revision: Int) -> Bool { stage.is_playing and stage.revision == revision }

// Sound takes a while to reach the ear, so the mixer runs that far ahead of the picture.
fn tick_due(context: AudioContext, first_beat_at: F64) -> F64 {
  (window.performance.now() + delay_ms(context) - first_beat_at) / F64(ms_per_tick)
}

// Not every browser reports both parts of the delay.
fn delay_ms(context: AudioContext) -> F64 {
  in_browser = if context.supports("baseLatency") { context.base_latency } else { 0.0 }
  in_device = if context.supports("outputLatency") { context.output_latency } else { 0.0 }
  1000.0 * (in_browser + in_device)
}
