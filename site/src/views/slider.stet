// A range input that a finger can scroll or pinch the page from, without setting it.
import browser
import ./fingers

// How far a finger on the slider has got. Once it has slid the thumb, `from` is the setting before.
type Progress = landed | moved | slid(from: Int)

// The browser does the dragging here, so only a finger is followed. The thumb jumps as soon as one
// lands, before it's known whether that's to scroll, so that first value is held back as a tap.
pub view Slider(setting: Int, on.slide: Int, ...input) {
  live drag = fingers.drag<Progress>(if_interrupted: :keep, on.undo: go_back(value))
  live tap = fingers.tap<Int>(on.tap: on.slide(value))

  // The latest touch landed while the page was still moving, so it was only to stop that.
  var was_coasting = false
  live shown = @tap.aim else setting

  fn press(event: PointerEvent) {
    if fingers.is_finger(event) { @drag.begin(event, :landed) } else { @drag.end() }
  }

  fn set(next: Int) {
    if fingers.are_several { return }
    if @drag.hold is some(:landed) { return @tap.aim_at(next) }
    if @drag.hold is some(:moved) { @drag.update(:slid(setting)) }
    @tap.forget()
    on.slide(next)
  }

  fn lift(event: PointerEvent) {
    @drag.lift(event)
    if @was_coasting { @tap.forget() } else { @tap.confirm() }
  }

  // The browser's drag lasts until the finger lifts, so that finger is still followed.
  fn go_back(held: Progress) {
    @drag.update(:moved)
    if held is :slid(from) { on.slide(from) }
  }

  <input
    type="range"
    value={@shown}
    on.input={set(value)}
    on.pointerdown={press(event)}
    on.touchmove={if @drag.hold is some(:landed) { @drag.update(:moved) }}
    on.pointerup={lift(event)}
    on.pointercancel={
      @drag.interrupt(event)
      @tap.forget()
    }
    on.mount={element.on_touchstart(touch => @was_coasting = not touch.cancelable, passive: false)}
    ...
  />
}
