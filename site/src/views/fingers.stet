// What every control that can be dragged has in common. A finger that lands may be tapping,
// dragging, scrolling the page or beginning a pinch, and only the first two may change anything.
//
// Such a control makes a `drag`, and a `tap` too if a finger's press isn't enough to act on. It
// passes its pointer events on to them, as Staff does in the plainest way.
import browser

// Two fingers are for zooming or scrolling the page. This is true from when a second finger lands
// until the last one lifts.
pub var are_several = false

// A pen counts, since it can scroll the page as a finger does.
pub fn is_finger(event: PointerEvent) -> Bool { event.touch or event.pen }

// This press may begin a drag or a tap.
pub fn may_begin(event: PointerEvent) -> Bool { event.button == 0 and not @are_several }

// What becomes of a drag if the browser takes its pointer away, to scroll or for a phone call.
pub type IfInterrupted = keep | undo

// Follows one pointer from its press until it lifts. A `Hold` is whatever the control has to
// remember meanwhile, which includes how things were. It's handed back by `on.undo`, if a second
// finger lands.
pub helper drag<Hold: Copy>(if_interrupted: IfInterrupted, on.undo: Hold) {
  var pointer = 0
  pub var hold: Hold? = none

  pub fn begin(event: PointerEvent, take first: Hold) {
    @pointer = event.id
    @hold = first
  }

  pub fn update(take next: Hold) { @hold = next }

  // This is none for any pointer but the one that's dragging.
  pub fn held_by(event: PointerEvent) -> Hold? {
    if event.id == @pointer { @hold } else { none }
  }

  pub fn lift(event: PointerEvent) {
    if event.id == @pointer { end() }
  }

  pub fn interrupt(event: PointerEvent) {
    if event.id != @pointer { return }
    match if_interrupted {
      :keep => end()
      :undo => undo()
    }
  }

  pub fn end() { @hold = none }

  fn undo() {
    if @hold.take() is some(held) { on.undo(held) }
  }

  task undo_for_second_finger {
    run while @are_several

    undo()
  }
}

// Holds back what a finger is aiming at, until it's known to be tapping. The control confirms that
// on a click, which comes only if the finger wasn't scrolling.
pub helper tap<Aim: Copy>(on.tap: Aim) {
  pub var aim: Aim? = none

  pub fn aim_at(take next: Aim) { @aim = next }

  pub fn confirm() {
    if @aim.take() is some(meant) { on.tap(meant) }
  }

  pub fn forget() { @aim = none }

  task forget_for_second_finger {
    run while @are_several

    forget()
  }
}

// A control sees only the fingers that land on it, so they're counted here. These listeners
// capture, so that they come before any control's own.
task count {
  // A finger's pointerdown comes before its touchstart, but may be left out during a scroll.
  window.on_pointerdown(
    event => @are_several = event.pointer_type == "touch" and not event.is_primary,
    capture: true,
  )
  window.on_touchstart(event => @are_several = event.touches.size > 1, capture: true, passive: true)
  window.on_touchend(event => count_lift(event), capture: true, passive: true)
  window.on_touchcancel(event => count_lift(event), capture: true, passive: true)

  // A finger's lifting isn't heard if what it landed on has left the page.
  window.on_keydown(_ => @are_several = false, capture: true)
}

fn count_lift(event: TouchEvent) {
  if event.touches.is_empty() { @are_several = false }
}
