// The controls for moving about in a study.
import ../rules/meter { ticks_per_beat }
import ../studying
import ./slider { Slider }
import ./words

// An arrow key moves the slider by 0.05 s, though it can rest on any tick.
const ticks_per_key = 10

pub view Transport() {
  live moment = studying.study?.moment else 0
  live end = studying.study?.end else 0
  live reading = "{words.duration(@moment)}, {words.beat_name(@moment / ticks_per_beat)}"

  fn nudge(event: KeyEvent) {
    direction = match event.key {
      "ArrowLeft" | "ArrowDown" => -1
      "ArrowRight" | "ArrowUp" => 1
      else => return
    }

    event.prevent_default()
    studying.go_to(@moment + direction * ticks_per_key)
  }

  <div class="transport" role="group" aria-label="Study controls">
    <div class="track" on.keydown={nudge(event)}>
      <Slider
        id="moment"
        min="0"
        max={@end}
        aria-label="Moment"
        aria-valuetext={@reading}
        setting={@moment}
        on.slide={studying.go_to(value)}
      />
      <span class="end">{words.duration(@end)}</span>
    </div>
    <p class="moment">{@reading}</p>
  </div>
}
