// The controls for moving about in a study.
import icons { Icon }
import ../rules/meter { ticks_per_beat }
import ../studying
import ./slider { Slider }
import ./words

// An arrow key moves the slider by 0.05 s, though it can rest on any tick.
const ticks_per_key = 10

pub view Transport() {
  live moment = studying.study?.moment else 0
  live end = studying.study?.end else 0
  live reading = "{words.duration(@moment)}, {words.beat_name(@moment / ticks_per_beat)}"

  // On a phone, either of these may have been off the screen as the study opened.
  task come_into_sight {
    await next_draw()
    for id in ["drum", "transport"] { Window.scroll_into_view(id) }
  }

  fn nudge(event: KeyEvent) {
    direction = match event.key {
      "ArrowLeft" | "ArrowDown" => -1
      "ArrowRight" | "ArrowUp" => 1
      else => return
    }

    event.prevent_default()
    studying.go_to(@moment + direction * ticks_per_key)
  }

  <div id="transport" class="transport" role="group" aria-label="Study controls">
    <div class="steps">
      <Step label="Previous" icon={icons.skip_back} to={studying.study?.previous()}/>
      <button class="play" on.click={studying.play_or_pause()}>
        if studying.is_playing { "Pause" } else { "Play" }
      </button>
      <Step label="Next" icon={icons.skip_forward} to={studying.study?.next()}/>
    </div>
    <p class="moment">{@reading}</p>
    <div class="track" on.keydown={nudge(event)}>
      <Slider
        id="moment"
        min="0"
        max={@end}
        aria-label="Moment"
        aria-valuetext={@reading}
        setting={@moment}
        on.slide={studying.go_to(value)}
      />
    </div>
    <span class="end">{words.duration(@end)}</span>
    <p class="latest">{latest_line()}</p>
  </div>
}

// With nowhere to go it isn't quite disabled, since it would then lose the focus.
view Step(label: Str, icon: icons.Drawing, to: Int?) {
  <button
    aria-label={label}
    aria-disabled={to is none}
    on.click={if to is some(tick) { studying.go_to(tick) }}
  >
    <Icon name={icon}/>
    <span class="word">{label}</span>
  </button>
}

fn latest_line() -> Text {
  study = studying.study else return ""
  at = study.latest_event() else return "No coin has landed yet."
  words.event_line(study.played.performance.run, study.events[at])
}
