// What the drum and the score show: the study if one is open, and otherwise the stage.
import ./rules/hand { Hand }
import ./setup
import ./stage
import ./studying

pub live performance = if studying.study is some(study) { study.performance } else { stage.latest }
pub live tick = studying.study?.moment else stage.tick

// The coins are shown in the middle of a take, and not waiting on their spots.
pub live is_in_take = stage.is_playing or studying.is_open
pub live is_house = stage.is_demonstrating or studying.is_of_house

// The score shows the plan that was played, even if it's the house's or another tab changes it.
pub live plan = if studying.is_open {
  studying.played
} else if stage.is_playing {
  stage.played
} else {
  setup.plan
}

// Until a coin was let go by hand, it was due to land at this tick. A study has to be told that,
// since its take already has the landing that came of the press.
pub live held_until: Int? = if studying.is_open and studying.manner == :by_hand {
  Hand(studying.played).deadline
} else {
  none
}
