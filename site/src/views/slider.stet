// A range input that a finger can scroll or pinch the page from, without setting it.
import browser
import ./fingers

// The browser moves the thumb as soon as a finger lands, before it knows whether that's to scroll.
// So that first value is held back until the finger slides the thumb or lifts.
pub view Slider(setting: Int, on.slide: Int, ...input) {
  var is_landing = false
  var was_coasting = false
  var held_back: Int? = none

  // The setting as it was before the finger that's down began to slide it.
  var slid_from: Int? = none
  var is_touched = false
  live shown = @held_back else setting

  fn press(event: PointerEvent) {
    @is_landing = event.touch or event.pen
    @is_touched = @is_landing
  }

  // A touch can't be canceled if it lands while the page is still moving.
  fn begin_touch(event: TouchEvent) { @was_coasting = not event.cancelable }

  fn set(next: Int) {
    if fingers.are_several { return }
    @held_back = if @is_landing { next } else { none }
    if @is_landing { return }
    if @is_touched and @slid_from is none { @slid_from = setting }
    on.slide(next)
  }

  fn end_touch(is_scrolling: Bool) {
    @is_landing = false
    @is_touched = false
    @slid_from = none
    if @held_back.take() is some(next) and not is_scrolling { on.slide(next) }
  }

  task undo_for_second_finger {
    run while fingers.are_several

    @held_back = none
    if @slid_from.take() is some(before) { on.slide(before) }
  }

  <input
    type="range"
    value={@shown}
    on.input={set(value)}
    on.pointerdown={press(event)}
    on.touchmove={@is_landing = false}
    on.pointerup={end_touch(@was_coasting)}
    on.pointercancel={end_touch(true)}
    on.mount={element.on_touchstart(touch => begin_touch(touch), passive: false)}
    ...
  />
}
