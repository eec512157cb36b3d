// The buttons at the end of the page's header.
import icons { Icon }
import ../speaker

pub view Tools() {
  <div class="tools">
    <button
      class="ghost icon"
      aria-label="Mute"
      aria-pressed={speaker.is_muted}
      data-tip="Mute"
      on.click={speaker.toggle_mute()}
    >
      <Icon name={if speaker.is_muted { icons.volume_x } else { icons.volume_2 }}/>
    </button>
  </div>
}
