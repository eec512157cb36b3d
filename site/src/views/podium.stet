// The buttons that start and stop a performance.
import icons { Icon }
import ../setup
import ../stage

pub view Podium() {
  <div class="podium">
    <button
      class="primary"
      disabled={setup.plan.tosses.is_empty() and not stage.is_playing}
      on.click={if stage.is_playing { stage.stop() } else { stage.release(setup.plan) }}
    >
      if stage.is_playing {
        <Icon name={icons.square}/>"Stop"
      } else {
        <Icon name={icons.play}/>"Release"
      }
    </button>
  </div>
}
