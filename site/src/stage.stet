// The take that's playing, or the last one, and the clock that moves it on.
import browser
import ./audio
import ./progress { Best }
import ./rules/hand { Hand }
import ./rules/house
import ./rules/meter { beats_per_bar, ms_per_tick, tick_of }
import ./rules/pieces { Piece }
import ./rules/plan { Plan }
import ./rules/played { Manner, Played }
import ./studying

// The coins are held up for a moment before the first beat, and the last chord is left to ring.
const pause_ticks = 120
const bow_ticks = 100

// The latest take, and how far it has got.
pub var latest: Frozen<Played>? = none
pub var tick = 0

// The player's latest take waits here while the house plays, with the tick that it had got to.
var set_aside: (Frozen<Played>?, Int)? = none

// This counts the times that the performance has been worked out, so that the sound can follow.
pub var revision = 0

// In milliseconds, on the clock of the page's frames.
pub var first_beat_at: F64? = none

pub live is_playing = keep_time.running
pub live is_by_hand = @is_playing and @latest?.manner is some(:by_hand(_))
pub live next_cue = if @is_playing { @latest?.hand()?.next_cue(@tick) } else { none }

pub fn release(plan: Plan) { begin(plan, :on_cue) }

pub fn play_by_hand(plan: Plan) { begin(plan, :by_hand(Hand(plan))) }

// `time_stamp` is that of the press, which is more exact than the latest frame.
pub fn let_go(time_stamp: F64) {
  start = @first_beat_at else return
  now = max(ticks_in(time_stamp - start), @tick)
  if @is_playing and @latest?.after_letting_go(now) is some(played) { put_on(played) }
}

pub fn demonstrate(piece: Piece) {
  begin(Plan.for_piece(piece, house.solution(piece)), :demonstration)
}

fn begin(plan: Plan, manner: Manner) {
  if plan.tosses.is_empty() { return }
  leave()
  if manner is :demonstration { @set_aside = (@latest, @tick) }
  audio.wake()
  put_on(Played(plan, manner))

  // By hand, the band counts in for a bar.
  count_in_ticks = if manner is :by_hand(_) { tick_of(beats_per_bar) } else { 0 }
  keep_time(-pause_ticks - count_in_ticks)
}

fn put_on(take played: Played) {
  @latest = Frozen.of(played)
  @revision += 1
}

// What has been heard so far stays on show.
pub fn stop() {
  keep_time.stop()
  bring_back_own_take()
}

// Ends whichever is going on, a take or a study.
pub fn leave() {
  stop()
  studying.close()
}

// A demonstration isn't left on show, where it would pass for the player's own take.
fn bring_back_own_take() {
  if @set_aside.take() is some(own) { (@latest, @tick) = own }
}

pub fn clear() {
  leave()
  @latest = none
}

// The tick comes from the clock and not from counting frames, so that a slow screen or a hidden tab
// can't drift away from the sound.
action keep_time(first_tick: Int) {
  restart if running

  @tick = first_tick
  @first_beat_at = none
  start = await Window.next_frame() - F64(first_tick * ms_per_tick)
  @first_beat_at = start
  while @tick < last_tick() {
    now = await Window.next_frame()
    advance_to(ticks_in(now - start))
  }

  bring_back_own_take()
}

// A hidden tab has no frames, but its score still has to be kept.
task keep_time_unseen {
  run while @is_playing

  loop {
    await sleep(1s)
    if not Window.is_visible() and @first_beat_at is some(start) {
      advance_to(ticks_in(window.performance.now() - start))
    }
  }
}

fn advance_to(now: Int) {
  was_scored = @latest?.points_by(@tick) is not none
  @tick = min(now, last_tick())
  if not was_scored { record_score() }
}

pub fn ticks_in(ms: F64) -> Int { (ms / F64(ms_per_tick)).floor().to_int_clamped() }

fn last_tick() -> Int {
  tick_of(@latest?.performance.final_beat() else 0) + bow_ticks
}

// This doesn't wait for the last chord, since the player may move on before that.
fn record_score() {
  played = @latest else return
  points = played.points_by(@tick) else return
  piece = played.plan.piece

  // The encore's beats are the player's own, so its scores can't be compared.
  if piece == :encore { return }
  match played.manner {
    :on_cue => progress.record(piece, Best { points, tosses: played.plan.tosses })
    :by_hand(_) => progress.record_by_hand(piece, points)
    :demonstration => return
  }
}
