// Lies over the score during a study, and chooses the moment that's pressed or dragged to.
import browser
import ../scene
import ../studying
import ./fingers

// A finger has to go this many pixels sideways before it counts as dragging.
const least_drag = 10.0

// A finger that isn't dragging yet may be tapping, or about to scroll the page. The study was at
// `moment` as it landed.
data Grip { pointer: Int, from_x: F64, from_y: F64, moment: Int, is_dragging: Bool }

// The score is `span` ticks wide. A drag past its end goes on, for a study that's longer.
pub view Scrubber(span: Int) {
  var grip: Grip? = none
  var touched: Int? = none

  fn tick_under(event: PointerEvent) -> Int {
    (event.x / event.width * F64(span)).round().to_int_clamped()
  }

  fn press(event: PointerEvent) {
    @touched = none
    if event.button != 0 or fingers.are_several { return }
    is_finger = event.touch or event.pen
    @grip = Grip {
      pointer: event.id,
      from_x: event.client_x,
      from_y: event.client_y,
      moment: scene.tick,
      is_dragging: not is_finger,
    }

    if is_finger { @touched = tick_under(event) } else { studying.go_to(tick_under(event)) }
  }

  fn drag(event: PointerEvent) {
    held = @grip else return
    if held.pointer != event.id { return }
    (across, down) = (event.client_x - held.from_x, event.client_y - held.from_y)
    if not held.is_dragging and across.abs() < max(least_drag, down.abs()) { return }
    @grip = Grip { ..held, is_dragging: true }
    @touched = none
    studying.go_to(tick_under(event))
  }

  fn let_go(event: PointerEvent) {
    if @grip?.pointer == some(event.id) { @grip = none }
  }

  // A finger clicks only if it wasn't scrolling.
  fn tap() {
    if @touched.take() is some(tick) { studying.go_to(tick) }
  }

  task undo_for_second_finger {
    run while fingers.are_several

    @touched = none
    if @grip.take() is some(held) and held.is_dragging { studying.go_to(held.moment) }
  }

  <div
    class="scrubber"
    on.pointerdown={press(event)}
    on.pointermove={drag(event)}
    on.pointerup={let_go(event)}
    on.pointercancel={let_go(event)}
    on.mount={element.on_click(_ => tap())}
  ></div>
}
