// The page's keyboard shortcuts.
import widgets/shortcuts { Command }
import ./audio
import ./setup
import ./stage
import ./studying

pub type Action = release | play_by_hand | study | stop | mute

pub const commands = [
  Command {
    id: Action.release,
    label: "Release the coins, let the next one go, or play or pause a study",
    keys: "space",
  },
  Command { id: Action.play_by_hand, label: "Play by hand", keys: "h" },
  Command { id: Action.study, label: "Study the latest take", keys: "s" },
  Command { id: Action.stop, label: "Stop, or end the study", keys: "escape" },
  Command { id: Action.mute, label: "Mute", keys: "m" },
]

var listener = shortcuts.Listener()

pub fn press(event: KeyEvent) {
  chosen = @listener.press(event, commands) else return

  // A key that's held down would otherwise let go of every coin at once.
  if event.repeat { return }
  match chosen {
    :release if studying.is_open => studying.play_or_pause()
    :release if stage.is_by_hand => stage.let_go(event.time_stamp)
    :release => stage.release(setup.plan)
    :play_by_hand => stage.play_by_hand(setup.plan)
    :study => studying.toggle()
    :stop => stage.leave()
    :mute => audio.toggle_mute()
  }
}
