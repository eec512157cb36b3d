// The score: time runs across, with a bell over each target beat and a lane for each coin.
import icons { Icon }
import ../rules/meter { Beat, beats_per_bar, tick_of }
import ../rules/score
import ../setup
import ../stage
import ./lane { Lane }
import ./words

pub view Sheet() {
  live beats = setup.piece.beats()
  live tosses = if stage.is_demonstrating { stage.played.tosses } else { setup.plan.tosses }

  <div class="sheet">
    <div class="ruler">
      <div class="window" style.width="{percent(tick_of(setup.piece.last_cue), @beats)}%"></div>
      for beat in 0..@beats {
        <div
          class="beat"
          class.downbeat={beat % beats_per_bar == 0}
          style.left="{percent(tick_of(beat), @beats)}%"
          aria-hidden="true"
        >
          if beat % beats_per_bar == 0 and not setup.targets.has(beat) {
            "{beat / beats_per_bar + 1}"
          }
        </div>
      }
      for beat in setup.targets { <Target beat={beat} beats={@beats}/> }
      if stage.is_playing {
        <div class="playhead" style.left="{percent(stage.tick, @beats)}%"></div>
      }
    </div>
    <ol aria-label="Coins on the drum">
      for toss in @tosses key toss.kind { <Lane toss={toss} span={tick_of(@beats)}/> }
      for _ in @tosses.size..setup.targets.size {
        <li class="unfilled">"Add a coin"</li>
      }
    </ol>
  </div>
}

// How far across the sheet a tick is.
fn percent(tick: Int, beats: Int) -> F64 {
  (100.0 * F64(tick) / F64(tick_of(beats))).clamp(0.0, 100.0)
}

view Target(beat: Beat, beats: Int) {
  live ending = stage.latest?.claim_on(beat, stage.tick)

  <div
    class="target"
    class.claimed={@ending is not none}
    class.perfect={@ending is some(ending) and score.points_of(ending) == 100}
    class.ringing={stage.is_playing and 0 <= stage.tick - tick_of(beat) < 60}
    style.left="{percent(tick_of(beat), beats)}%"
    role="img"
    aria-label="Bell on {words.beat_name(beat)}"
  >
    <Icon name={icons.bell}/>
  </div>
}
