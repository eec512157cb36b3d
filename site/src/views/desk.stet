// The controls beside the drum: the purse, and the settings of the selected coin.
import icons { Icon }
import ../progress
import ../rules/coin { usual_lifetime }
import ../rules/meter { tick_of, ticks_per_beat }
import ../rules/pieces
import ../rules/toss { Toss, Turning, least_spin, most_spin, spin_step }
import ../setup
import ./coins { Token }
import ./slider { Slider }
import ./words

pub view Desk() {
  <aside class="desk" aria-label="Your coins">
    <header class="billboard">
      <h2>{setup.piece.title}</h2>
      if progress.best_by_hand(setup.piece) > 0 {
        <small class="record" tabindex="0" data-tip="Your best by hand">
          <Icon name={icons.hand}/>
          <span class="sr-only">"By hand "</span>
          "{progress.best_by_hand(setup.piece)}"
        </small>
      }
      if progress.best_of(setup.piece) is some(best) { <Record best={best}/> }
      <p>{pieces.hint(setup.piece)}</p>
    </header>
    <Purse/>
    if setup.selected is some(toss) {
      <Settings toss={toss}/>
    } else {
      <p class="vacant">"Pick a coin from the purse. The bigger it is, the longer it spins."</p>
    }
  </aside>
}

// The button keeps its room while there's nothing to go back from. On a phone this is above the
// drum, which would otherwise drop as a drag begins.
view Record(best: progress.Best) {
  <div class="best">
    <small class="record">"Best {best.points}"</small>
    <button
      class="ghost icon small"
      class.needless={best.tosses == setup.plan.tosses}
      aria-label="Go back to my best"
      data-tip="Go back to my best"
      on.click={setup.restore(best)}
    >
      <Icon name={icons.undo_2}/>
    </button>
  </div>
}

view Purse() {
  <div class="purse" role="group" aria-label="The purse">
    for kind in pieces.purse(setup.piece) {
      is_out = setup.plan.toss_of(kind) is not none
      <button
        id="purse-{kind.name}"
        class="plain {kind.name}"
        class.out={is_out}
        aria-label={if is_out { "Select the {kind.label}" } else { "Add the {kind.label}" }}
        aria-pressed={setup.is_selected(kind)}
        on.click={setup.pick(kind)}
      >
        <Token kind={kind} is_to_scale={true}/>
        <span class="mark">
          <Icon name={if is_out { icons.check } else { icons.plus }}/>
        </span>
        {kind.label}
      </button>
    }
  </div>
}

view Settings(toss: Toss) {
  fn put_back(event: PointerEvent) {
    // By a double click's second half, this button is another coin's.
    if event.click_count > 1 { return }
    Window.focus("purse-{toss.kind.name}")
    setup.put_back(toss.kind)
  }

  <section class="settings {toss.kind.name}" aria-label="Settings">
    <header>
      <h3>{toss.kind.label}</h3>
      <small>"{2 * toss.kind.radius_mm} mm, {toss.kind.grams} g"</small>
      <button class="ghost small" on.click={put_back(event)}>"Put back"</button>
    </header>
    <Spin toss={toss}/>
    if setup.piece.last_cue > 0 { <Cue toss={toss}/> }
    <div class="segmented" role="group" aria-label="Direction">
      for turning in Turning.all {
        <button
          class="small"
          aria-pressed={toss.turning == turning}
          on.click={setup.adjust(Toss { ..toss, turning })}
        >
          <Icon name={if turning == :clockwise { icons.rotate_cw } else { icons.rotate_ccw }}/>
          {turning.label}
        </button>
      }
    </div>
  </section>
}

view Spin(toss: Toss) {
  live reading = "{toss.spin} rpm, about {words.duration(usual_lifetime(toss))}"

  fn set_spin(spin: Int) {
    setup.adjust(Toss { ..toss, spin: spin.clamp(least_spin, most_spin) })
  }

  <div class="dial">
    <label for="spin">"Spin"</label>
    <span class="reading">{@reading}</span>
    <div class="slider">
      <button class="icon small" aria-label="Less spin" on.click={set_spin(toss.spin - spin_step)}>
        <Icon name={icons.minus}/>
      </button>
      <Slider
        id="spin"
        min={least_spin}
        max={most_spin}
        step={spin_step}
        aria-valuetext={@reading}
        setting={toss.spin}
        on.slide={set_spin(value)}
      />
      <button class="icon small" aria-label="More spin" on.click={set_spin(toss.spin + spin_step)}>
        <Icon name={icons.plus}/>
      </button>
    </div>
  </div>
}

view Cue(toss: Toss) {
  live beat = toss.landing / ticks_per_beat

  <div class="dial">
    <label for="cue">"Lands on"</label>
    <span class="reading">{words.beat_name(@beat)}</span>
    <div class="slider">
      <Slider
        id="cue"
        min="0"
        max={setup.piece.last_cue}
        aria-valuetext={words.beat_name(@beat)}
        setting={@beat}
        on.slide={setup.adjust(Toss { ..toss, landing: tick_of(value) })}
      />
    </div>
  </div>
}
