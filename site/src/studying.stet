// The study that's open, if there is one. It has its own copy of the take and its own moment, so
// the stage is just as it was when the study ends.
import browser
import ./audio
import ./rules/meter { ms_per_tick }
import ./rules/study { Study }
import ./stage { ticks_in }

// After Play, the picture holds still this long, so that the sound can reach the ear by its start.
const lead_ticks = 110

// The study is playing on from the tick `from`. `first_beat_at` is when tick 0 would have been, in
// milliseconds on the clock of the page's frames.
pub data Playback { from: Int, first_beat_at: F64 }

pub var study: Study? = none
pub var playback: Playback? = none

pub live is_open = @study is not none
pub live is_playing = @playback is not none
pub live can_open = stage.latest is not none and stage.tick >= 0

pub fn toggle() {
  if @is_open { close() } else { open() }
}

fn open() {
  played = stage.latest else return
  if not @can_open { return }
  is_house = played.manner is :demonstration
  reached = if is_house { played.performance.run.last_tick() } else { stage.tick }
  @study = Study(played, reached)
  if stage.is_playing { show(stage.tick) }
  stage.stop()
}

pub fn close() {
  @playback = none
  @study = none
}

// Choosing a moment pauses the study.
pub fn go_to(tick: Int) {
  @playback = none
  show(tick)
}

fn show(tick: Int) {
  if edit @study is some(open) { open.go_to(tick) }
}

pub fn play_or_pause() {
  if @playback.take() is not none { return }
  from = @study?.start_of_play() else return
  audio.wake()
  show(from)
  @playback = Playback {
    from,
    first_beat_at: window.performance.now() + F64((lead_ticks - from) * ms_per_tick),
  }
}

// As in a take, the tick comes from the clock.
task keep_time {
  restart on @playback

  current = @playback else return
  while @study is some(open) and open.moment < open.end {
    now = await Window.next_frame()
    show(max(current.from, ticks_in(now - current.first_beat_at)))
  }

  @playback = none
}
