// The performance that's playing, or the last one, and how far it has got.
import browser
import ./progress { Best }
import ./rules/hand { Hand }
import ./rules/house
import ./rules/meter { beats_per_bar, ms_per_tick, tick_of }
import ./rules/performance { Performance }
import ./rules/pieces { Piece }
import ./rules/plan { Plan }
import ./rules/score { Points }
import ./rules/toss { Toss }
import ./speaker
import ./studying

// The coins are held up for a moment before the first beat, and the last chord is left to ring.
const pause_ticks = 120
const bow_ticks = 100

// In a demonstration, the house plays its own coins.
pub type Manner = on_cue | by_hand | demonstration

pub var manner = Manner.on_cue

// The plan that the performance is of.
pub var played = Plan.opening(:first_spin)
pub var latest: Frozen<Performance>? = none
pub var tick = 0
var hand = Hand(Plan.opening(:first_spin))

// The player's latest take waits here while the house plays.
data OwnTake { manner: Manner, played: Plan, latest: Frozen<Performance>?, tick: Int }
var set_aside: OwnTake? = none

// This counts the times that the performance has been worked out, so that the sound can follow.
pub var revision = 0

// In milliseconds, on the clock of the page's frames.
pub var first_beat_at: F64? = none

pub live is_playing = keep_time.running
pub live is_demonstrating = @is_playing and @manner == :demonstration
pub live is_by_hand = @is_playing and @manner == :by_hand
pub live next_cue = if @is_by_hand { @hand.next_cue(@tick) } else { none }

// The score is known once the last coin is down.
pub live points: Points? = if @latest is some(performance)
    and @tick >= performance.run.last_tick() {
  performance.points()
} else {
  none
}

pub fn release(plan: Plan) { begin(plan, :on_cue) }

pub fn play_by_hand(plan: Plan) { begin(plan, :by_hand) }

// `time_stamp` is that of the press, which is more exact than the latest frame.
pub fn let_go(time_stamp: F64) {
  start = @first_beat_at else return
  if @is_by_hand and @hand.let_go(max(ticks_in(time_stamp - start), @tick)) {
    work_out(@hand.tosses)
  }
}

pub fn demonstrate(piece: Piece) {
  begin(Plan.for_piece(piece, house.solution(piece)), :demonstration)
}

fn begin(plan: Plan, how: Manner) {
  if plan.tosses.is_empty() { return }
  leave()
  if how == :demonstration {
    @set_aside = OwnTake { manner: @manner, played: @played, latest: @latest, tick: @tick }
  }

  speaker.wake()
  @manner = how
  @played = plan
  if how == :by_hand {
    @hand = Hand(plan)
    work_out(@hand.tosses)

    // The band counts in for a bar.
    keep_time(-pause_ticks - tick_of(beats_per_bar))
  } else {
    work_out(plan.tosses)
    keep_time(-pause_ticks)
  }
}

fn work_out(tosses: [Toss]) {
  @latest = Frozen.of(Performance(@played.piece, @played.targets, tosses))
  @revision += 1
}

// What has been heard so far stays on show.
pub fn stop() {
  keep_time.stop()
  bring_back_own_take()
}

// Ends whichever is going on, a take or a study.
pub fn leave() {
  stop()
  studying.close()
}

// A demonstration isn't left on show, where it would pass for the player's own take.
fn bring_back_own_take() {
  own = @set_aside.take() else return
  @manner = own.manner
  @played = own.played
  @latest = own.latest
  @tick = own.tick
}

pub fn clear() {
  leave()
  @latest = none
}

// The tick comes from the clock and not from counting frames, so that a slow screen or a hidden tab
// can't drift away from the sound.
action keep_time(first_tick: Int) {
  restart if running

  @tick = first_tick
  @first_beat_at = none
  start = await Window.next_frame() - F64(first_tick * ms_per_tick)
  @first_beat_at = start
  while @tick < last_tick() {
    now = await Window.next_frame()
    advance_to(ticks_in(now - start))
  }

  bring_back_own_take()
}

// A hidden tab has no frames, but its score still has to be kept.
task keep_time_unseen {
  run while @is_playing

  loop {
    await sleep(1s)
    if not Window.is_visible() and @first_beat_at is some(start) {
      advance_to(ticks_in(window.performance.now() - start))
    }
  }
}

fn advance_to(now: Int) {
  was_scored = @points is not none
  @tick = min(now, last_tick())
  if not was_scored { record_score() }
}

pub fn ticks_in(ms: F64) -> Int { (ms / F64(ms_per_tick)).floor().to_int_clamped() }

fn last_tick() -> Int { tick_of(@latest?.final_beat() else 0) + bow_ticks }

// This doesn't wait for the last chord, since the player may move on before that.
fn record_score() {
  earned = @points else return

  // The encore's beats are the player's own, so its scores can't be compared.
  if @played.piece == :encore { return }
  match @manner {
    :on_cue => progress.record(@played.piece, Best { points: earned, tosses: @played.tosses })
    :by_hand => progress.record_by_hand(@played.piece, earned)
    :demonstration => return
  }
}
