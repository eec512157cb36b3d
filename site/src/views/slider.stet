// A range input that a finger can scroll the page from, without setting it.
import browser

// The browser moves the thumb as soon as a finger lands, before it knows whether that's to scroll.
// So that first value is held back until the finger slides the thumb or lifts.
pub view Slider(setting: Int, on.slide: Int, ...input) {
  var is_landing = false
  var was_coasting = false
  var held_back: Int? = none
  live shown = @held_back else setting

  // A touch can't be canceled if it lands while the page is still moving.
  fn begin_touch(event: TouchEvent) { @was_coasting = not event.cancelable }

  fn set(next: Int) {
    @held_back = if @is_landing { next } else { none }
    if not @is_landing { on.slide(next) }
  }

  fn end_touch(is_scrolling: Bool) {
    @is_landing = false
    if @held_back.take() is some(next) and not is_scrolling { on.slide(next) }
  }

  <input
    type="range"
    value={@shown}
    on.input={set(value)}
    on.pointerdown={@is_landing = event.touch or event.pen}
    on.touchmove={@is_landing = false}
    on.pointerup={end_touch(@was_coasting)}
    on.pointercancel={end_touch(true)}
    on.mount={element.on_touchstart(touch => begin_touch(touch), passive: false)}
    ...
  />
}
