// The buttons at the end of the page's header.
import icons { Icon }
import ../audio
import ./help { Help }

pub view Tools() {
  var is_helping = false

  <div class="tools">
    <button
      class="ghost icon"
      aria-label="Mute"
      aria-pressed={audio.is_muted}
      data-tip="Mute"
      on.click={audio.toggle_mute()}
    >
      <Icon name={if audio.is_muted { icons.volume_x } else { icons.volume_2 }}/>
    </button>
    <button
      class="ghost icon"
      aria-label="How to play"
      data-tip="How to play"
      on.click={@is_helping = true}
    >
      <Icon name={icons.circle_question_mark}/>
    </button>
    if @is_helping { <Help on.close={@is_helping = false}/> }
  </div>
}
