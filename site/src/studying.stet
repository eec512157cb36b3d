// The study that's open, if there is one. It has its own copy of the take and its own moment, so
// the stage is just as it was when the study ends.
import ./rules/plan { Plan }
import ./rules/study { Study }
import ./stage { Manner }

pub var study: Study? = none

// The plan that the studied take was of, and how it was played.
pub var played = Plan.opening(:first_spin)
pub var manner = Manner.on_cue

pub live is_open = @study is not none
pub live is_of_house = @is_open and @manner == :demonstration
pub live can_open = stage.latest is not none and stage.tick >= 0

pub fn toggle() {
  if @is_open { close() } else { open() }
}

fn open() {
  performance = stage.latest else return
  if not @can_open { return }
  reached = if stage.is_demonstrating { performance.run.last_tick() } else { stage.tick }
  var opened = Study(performance, reached)
  if stage.is_playing { opened.go_to(stage.tick) }
  @study = opened
  @played = stage.played
  @manner = stage.manner
  stage.stop()
}

pub fn close() { @study = none }

pub fn go_to(tick: Int) {
  if edit @study is some(open) { open.go_to(tick) }
}
