// The score: time runs across, with a bell over each target beat and a lane for each coin.
import icons { Icon }
import ../rules/meter { Beat, beats_per_bar, tick_of }
import ../rules/mint { Kind }
import ../rules/pieces
import ../rules/score
import ../scene
import ../setup
import ../studying
import ./lane { Lane }
import ./scrubber { Scrubber }
import ./words

pub view Sheet() {
  live beats = setup.piece.beats()
  live tosses = scene.plan.tosses
  live targets = scene.plan.targets

  <div class="sheet" class.roomy={setup.piece.bars <= 5} class.editable={setup.piece == :encore}>
    <div class="ruler">
      <div class="window" style.width="{percent(tick_of(setup.piece.last_cue), @beats)}%"></div>
      for beat in 0..@beats {
        <div
          class="beat"
          class.downbeat={beat % beats_per_bar == 0}
          style.left="{percent(tick_of(beat), @beats)}%"
          aria-hidden="true"
        >
          if beat % beats_per_bar == 0 { <span>"{beat / beats_per_bar + 1}"</span> }
        </div>
      }
      for beat in @targets { <Target beat={beat} beats={@beats}/> }
      if setup.piece == :encore and not scene.is_house and not studying.is_open {
        <Hooks beats={@beats}/>
      }
      if scene.is_in_take {
        <div class="playhead" style.left="{percent(scene.tick, @beats)}%"></div>
      }
    </div>
    <ol aria-label="Coins on the drum">
      for toss in @tosses key toss.kind { <Lane toss={toss} span={tick_of(@beats)}/> }
      for _ in @tosses.size..@targets.size {
        <Unfilled/>
      }
    </ol>
    if studying.is_open { <Scrubber span={tick_of(@beats)}/> }
  </div>
}

// A lane for a coin that the piece still needs.
view Unfilled() {
  fn add_smallest() {
    kind =
      pieces.purse(setup.piece).first_where(kind => setup.plan.toss_of(kind) is none) else return
    Window.focus("lane-{kind.name}")
    setup.pick(kind)
  }

  <li class="unfilled">
    if not studying.is_open {
      <button class="plain" on.click={add_smallest()}><Icon name={icons.plus}/>"Add a coin"</button>
    }
  </li>
}

// How far across the sheet a tick is.
fn percent(tick: Int, beats: Int) -> F64 {
  (100.0 * F64(tick) / F64(tick_of(beats))).clamp(0.0, 100.0)
}

// No coin falls by itself as soon as the second beat, so the first hook is on the third.
view Hooks(beats: Int) {
  live targets = setup.plan.targets

  for beat in 2..beats {
    is_hung = @targets.has(Beat(beat))
    <button
      class="plain hook"
      style.left="{percent(tick_of(beat), beats)}%"
      style.width="{percent(tick_of(1), beats)}%"
      aria-label="Hang a bell on {words.beat_name(beat)}"
      aria-pressed={is_hung}
      disabled={not is_hung and @targets.size >= Kind.all.size}
      on.click={setup.toggle_target(beat)}
    ></button>
  }
}

view Target(beat: Beat, beats: Int) {
  live ending = scene.performance()?.claim_on(beat, scene.tick)

  <div
    class="target"
    class.claimed={@ending is not none}
    class.perfect={@ending is some(ending) and score.points_of(ending) == 100}
    class.ringing={scene.is_in_take and 0 <= scene.tick - tick_of(beat) < 60}
    style.left="{percent(tick_of(beat), beats)}%"
    style.width="{percent(tick_of(1), beats)}%"
    role="img"
    aria-label="Bell on {words.beat_name(beat)}"
  >
    <Icon name={icons.bell}/>
  </div>
}
