// Two fingers are for zooming or scrolling the page. A control sees only the fingers that land on
// it, so they're counted here.
import browser

// This is true from when a second finger lands until the last one lifts. Whatever can be dragged
// has to undo its drag as this turns true, and start no other.
pub var are_several = false

// These capture, so that they come before any control's own handlers.
task count {
  // A finger's pointerdown comes before its touchstart, but may be left out during a scroll.
  window.on_pointerdown(
    event => @are_several = event.pointer_type == "touch" and not event.is_primary,
    capture: true,
  )
  window.on_touchstart(event => @are_several = event.touches.size > 1, capture: true, passive: true)
  window.on_touchend(event => lift(event), capture: true, passive: true)
  window.on_touchcancel(event => lift(event), capture: true, passive: true)

  // A finger's lifting isn't heard if what it landed on has left the page.
  window.on_keydown(_ => @are_several = false, capture: true)
}

fn lift(event: TouchEvent) {
  if event.touches.is_empty() { @are_several = false }
}
