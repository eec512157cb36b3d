// Whether there's any sound: Mute, starting the browser's audio, and saying when that fails.
import browser
import sound
import worker { Kept }
import ./progress
import ./sound/mixer { Mixer }
import ./stage
import ./studying

// A sound that takes longer than this to start has failed for now, though it may yet come.
const patience = 2s

// How starting the sound has gone, with the latest try's context if the browser gave one. Once it
// has failed, it stays so through any more tries, until one of them works.
type Start = untried | trying(AudioContext) | started(AudioContext) | failed(AudioContext?)

var start = Start.untried
pub var is_muted = progress.was_muted()

pub live has_failed = @start is :failed(_) and not @is_muted
live is_wanted = not @is_muted and (stage.is_playing or studying.is_playing)

pub fn toggle_mute() {
  @is_muted = not @is_muted
  progress.save_muted(@is_muted)
  wake()
}

// A browser allows sound only in answer to a click or a key, so a handler has to call this.
pub fn wake() {
  if @is_muted or @start is :started(_) { return }

  // A context never tries again to load a script that it couldn't, so it's kept only once it works.
  if latest_context() is some(stale) { close(stale) }
  @start = match new_context() {
    some(context) if @start is not :failed(_) => :trying(context)
    fresh => :failed(fresh)
  }
}

fn latest_context() -> AudioContext? {
  match @start {
    :untried => none
    :trying(context) | :started(context) => context
    :failed(context) => context
  }
}

fn new_context() -> AudioContext? {
  if not window.supports("AudioContext") { return none }
  AudioContext() catch _ { return none }
}

action close(context: AudioContext) {
  overlap if running

  await context.close() catch _ { return }  // The browser has closed it already.
}

// Puts a new mixer on the audio thread. It falls silent when the task that called this stops.
pub fn connect() -> (AudioContext, Kept<Mixer>)? {
  context = try latest_context()
  lose_patience()
  mixer = await try_to_connect(context)
  lose_patience.stop()
  @start = if mixer is none { :failed(context) } else { :started(context) }
  (context, try mixer)
}

// A connection or a device may never answer at all. A take that's begun again meanwhile doesn't put
// the message off.
action lose_patience() {
  skip if running

  await race(() => await sleep(patience), () => await until not @is_wanted)
  if @is_wanted { @start = :failed(latest_context()) }
}

fn try_to_connect(context: AudioContext) -> Kept<Mixer>? {
  await context.resume() catch _ { return none }
  rate = context.sample_rate
  (node, mixer) = try await sound.keep(context, () => Mixer(F64(rate)), Mixer.fill, channels: 2)
  node.connect(context.destination)
  mixer
}
