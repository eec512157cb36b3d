// Lies over the score during a study, and chooses the moment that's pressed or dragged to.
import browser
import ../scene
import ../studying
import ./fingers

// A finger has to go this many pixels sideways before it counts as dragging.
const least_drag = 10.0

// The pointer went down at `from_x` and `from_y` in the window, with the study at `moment`. A
// finger that isn't dragging yet may be tapping, or about to scroll the page.
data Hold { from_x: F64, from_y: F64, moment: Int, is_dragging: Bool }

// The score is `span` ticks wide. A drag past its end goes on, for a study that's longer.
pub view Scrubber(span: Int) {
  live drag = fingers.drag<Hold>(if_interrupted: :keep, on.undo: go_back(value))
  live tap = fingers.tap<Int>(on.tap: studying.go_to(value))

  fn tick_under(event: PointerEvent) -> Int {
    (event.x / event.width * F64(span)).round().to_int_clamped()
  }

  fn press(event: PointerEvent) {
    @tap.forget()
    if not fingers.may_begin(event) { return }
    is_dragging = not fingers.is_finger(event)
    @drag.begin(event, Hold {
      from_x: event.client_x,
      from_y: event.client_y,
      moment: scene.tick,
      is_dragging,
    })

    if is_dragging { studying.go_to(tick_under(event)) } else { @tap.aim_at(tick_under(event)) }
  }

  fn move(event: PointerEvent) {
    held = @drag.held_by(event) else return
    (across, down) = (event.client_x - held.from_x, event.client_y - held.from_y)
    if not held.is_dragging and across.abs() < max(least_drag, down.abs()) { return }
    @drag.update(Hold { ..held, is_dragging: true })
    @tap.forget()
    studying.go_to(tick_under(event))
  }

  <div
    class="scrubber"
    on.pointerdown={press(event)}
    on.pointermove={move(event)}
    on.pointerup={@drag.lift(event)}
    on.pointercancel={@drag.interrupt(event)}
    on.mount={element.on_click(_ => @tap.confirm())}
  ></div>
}

// A study that's playing goes on, if the finger never moved it.
fn go_back(held: Hold) {
  if held.is_dragging { studying.go_to(held.moment) }
}
