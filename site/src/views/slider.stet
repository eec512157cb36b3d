// A range input that a finger can scroll the page from, without setting it.

// The browser moves the thumb as soon as a finger lands, before it knows whether that's to scroll.
// So that first value is held back until the finger slides the thumb or lifts.
pub view Slider(setting: Int, on.slide: Int, ...input) {
  var is_landing = false
  var held_back: Int? = none
  live shown = @held_back else setting

  fn set(next: Int) {
    @held_back = if @is_landing { next } else { none }
    if not @is_landing { on.slide(next) }
  }

  fn end_touch(is_canceled: Bool) {
    @is_landing = false
    if @held_back.take() is some(next) and not is_canceled { on.slide(next) }
  }

  <input
    type="range"
    value={@shown}
    on.input={set(value)}
    on.pointerdown={@is_landing = event.touch or event.pen}
    on.touchmove={@is_landing = false}
    on.pointerup={end_touch(false)}
    on.pointercancel={end_touch(true)}
    ...
  />
}
