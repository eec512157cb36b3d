// What the drum and the score show: the study if one is open, and otherwise the stage.
import ./rules/performance { Performance }
import ./rules/played { Played }
import ./setup
import ./stage
import ./studying

// A take that was played as far as the tick `reached`, and is shown at `tick`. While `is_in_take`,
// the coins are shown in the middle of it, and not waiting on their spots. With `held_until`, one
// that has yet to land is shown as due to land then. The take comes late, so that two scenes
// are seldom compared as far as that.
data Scene {
  tick: Int,
  reached: Int,
  is_in_take: Bool,
  played: Frozen<Played>?,
  held_until: Int? = none,
}

live shown = if studying.study is some(study) {
  Scene {
    tick: study.moment,
    reached: study.reached,
    is_in_take: true,
    played: study.played,
    // By hand, the take already has each landing that came of a press, which nobody could foresee.
    held_until: study.played.hand()?.deadline,
  }
} else {
  Scene {
    tick: stage.tick,
    reached: stage.tick,
    is_in_take: stage.is_playing,
    played: stage.latest,
  }
}

live played = @shown.played
pub live tick = @shown.tick
pub live is_in_take = @shown.is_in_take
pub live held_until = @shown.held_until

pub live is_by_hand = @played?.manner is some(:by_hand(_))
pub live is_house = @played?.manner is some(:demonstration)

// The total of the player's own take, which a study keeps on show at every moment.
pub live points = if @is_house { none } else { @played?.points_by(@shown.reached) }

// The score shows the plan that was played, even if it's the house's or another tab changes it.
pub live plan = if @is_in_take and @played is some(played) { played.plan } else { setup.plan }

// The player's coins or bells aren't those of the take.
pub live is_changed = @played is some(played) and played.plan != setup.plan

// This isn't a live value, since each of those is compared with its last, and a whole take is
// large.
pub fn performance() -> Frozen<Performance>? { @played?.performance }
