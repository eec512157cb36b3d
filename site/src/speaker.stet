// Plays the stage's performance, or a study, through Web Audio. Those keep the time, so the game
// goes on just the same in a browser that has no sound.
import browser
import sound
import worker { Kept }
import ./progress
import ./rules/meter { ms_per_tick }
import ./sound/drift { reading_interval }
import ./sound/mixer { Mixer, Parts }
import ./stage
import ./studying

// This is long enough for the last chord to fade.
const ring_out = 4s

// A sound that takes longer than this to start has failed for now, though it may yet come.
const patience = 2s

// How the latest try at starting the sound came out.
type Start = untried | started | failed

var audio: AudioContext? = none
var start = Start.untried
var is_connecting = false
pub var is_muted = progress.was_muted()

pub live has_failed = @start == :failed and not @is_muted

// A browser allows sound only in answer to a click or a key, so a handler has to call this.
pub fn wake() {
  if @is_muted or @start == :started { return }

  // A context never tries again to load a script that it couldn't, so it's kept only once it works.
  if @audio.take() is some(stale) { close(stale) }
  @audio = new_context()
  if @audio is none { @start = :failed }
}

fn new_context() -> AudioContext? {
  if not window.supports("AudioContext") { return none }
  AudioContext() catch _ { return none }
}

action close(context: AudioContext) {
  overlap if running

  await context.close() catch _ { return }  // The browser has closed it already.
}

pub fn toggle_mute() {
  @is_muted = not @is_muted
  progress.save_muted(@is_muted)
  wake()
}

// A study opens in silence, so it cuts off whatever is still ringing.
task play {
  run while not @is_muted and not studying.is_open
  restart on stage.first_beat_at

  context = @audio else return
  first_beat_at = stage.first_beat_at else return
  if not stage.is_playing { return }
  var mixer = await connect_mixer(context) else return
  tick = tick_due(context, first_beat_at)
  await mixer.run((edit it) => it.seek(tick))

  while stage.is_playing {
    (parts, revision) = (Parts.of(stage.latest?.performance else return), stage.revision)
    await mixer.run((edit it) => it.load(parts))
    while is_current(revision) {
      due = tick_due(context, first_beat_at)
      await mixer.run((edit it) => it.keep_step(due))
      await race(() => await sleep(reading_interval), () => await until not is_current(revision))
    }
  }

  await mixer.run((edit it) => it.load(Parts {}))
  await sleep(ring_out)
}

// Each Play has a mixer of its own, which falls silent when this stops.
task play_study {
  run while not @is_muted
  restart on studying.playback

  context = @audio else return
  playback = studying.playback else return
  study = studying.study else return
  var mixer = await connect_mixer(context) else return
  whole = Parts.of(study.played.performance)
  tick = tick_due(context, playback.first_beat_at)

  // If the sound was muted at first, it joins later.
  parts = whole.between(max(playback.from, tick.ceil().to_int_clamped()), study.end)
  await mixer.run((edit it) => {
    it.seek(tick)
    it.load(parts)
  })

  loop {
    due = tick_due(context, playback.first_beat_at)
    if due >= F64(study.end) { return }
    await mixer.run((edit it) => it.keep_step(due))
    await sleep(reading_interval)
  }
}

fn connect_mixer(context: AudioContext) -> Kept<Mixer>? {
  @is_connecting = true
  mixer = await try_to_connect(context)
  @is_connecting = false
  @start = if mixer is none { :failed } else { :started }
  mixer
}

// A connection or a device may never answer at all.
task lose_patience {
  run while @is_connecting and not @is_muted and (stage.is_playing or studying.is_playing)

  await sleep(patience)
  @start = :failed
}

fn try_to_connect(context: AudioContext) -> Kept<Mixer>? {
  await context.resume() catch _ { return none }
  rate = context.sample_rate
  (node, mixer) = try await sound.keep(context, () => Mixer(F64(rate)), Mixer.fill, channels: 2)
  node.connect(context.destination)
  mixer
}

fn is_current(revision: Int) -> Bool { stage.is_playing and stage.revision == revision }

// Sound takes a while to reach the ear, so the mixer runs that far ahead of the picture.
fn tick_due(context: AudioContext, first_beat_at: F64) -> F64 {
  (window.performance.now() + delay_ms(context) - first_beat_at) / F64(ms_per_tick)
}

// Not every browser reports both parts of the delay.
fn delay_ms(context: AudioContext) -> F64 {
  in_browser = if context.supports("baseLatency") { context.base_latency } else { 0.0 }
  in_device = if context.supports("outputLatency") { context.output_latency } else { 0.0 }
  1000.0 * (in_browser + in_device)
}
