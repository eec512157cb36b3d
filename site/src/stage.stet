// The performance that's playing, or the last one, and how far it has got.
import ./progress { Best }
import ./rules/meter { ms_per_tick, tick_of }
import ./rules/performance { Performance }
import ./rules/pieces
import ./rules/plan { Plan }
import ./rules/score { Points }
import ./speaker

// The coins are held up for a moment before the first beat, and the last chord is left to ring.
const first_tick = -120
const bow_ticks = 100

pub var latest: Frozen<Performance>? = none
pub var tick = 0

// In milliseconds, on the clock of the page's frames.
pub var first_beat_at: F64? = none

pub live is_playing = keep_time.running

// The score is known once the last coin is down.
pub live points: Points? = if @latest is some(performance)
    and @tick >= performance.run.last_tick() {
  performance.points()
} else {
  none
}

pub fn release(plan: Plan) {
  if plan.tosses.is_empty() { return }
  @latest = Frozen.of(Performance(plan.piece, pieces.targets(plan.piece), plan.tosses))
  keep_time()
}

// What has been heard so far stays on show.
pub fn stop() { keep_time.stop() }

pub fn clear() {
  stop()
  @latest = none
}

// The tick comes from the clock and not from counting frames, so that a slow screen or a hidden tab
// can't drift away from the sound.
action keep_time() {
  restart if running

  speaker.wake()
  @tick = first_tick
  start = await Window.next_frame() - F64(first_tick * ms_per_tick)
  @first_beat_at = start
  while @tick < last_tick() {
    was_scored = @points is not none
    now = await Window.next_frame()
    @tick = min(((now - start) / F64(ms_per_tick)).floor().to_int_clamped(), last_tick())
    if not was_scored { record_score() }
  }
}

// This doesn't wait for the last chord, since the player may move on before that.
fn record_score() {
  if @latest is some(performance) and @points is some(points) {
    progress.record(performance.piece, Best { points, tosses: performance.run.tosses })
  }
}

fn last_tick() -> Int { tick_of(@latest?.final_beat() else 0) + bow_ticks }
