// The part of a lane that's drawn on, where a hairpin can be dragged: its point to another beat, or
// its open end to change the spin.
import ../rules/coin { usual_lifetime }
import ../rules/meter { ms_per_tick, tick_of, ticks_per_beat }
import ../rules/toss { Toss, least_spin, most_spin, spin_step }
import ../scene
import ../setup
import ./fingers

// `toss` is as it was when the pointer went down at tick `from`.
data Hold { from: F64, toss: Toss, is_sliding: Bool }

// The drawing is `span` ticks wide, and runs from -10 at the top to 10 at the bottom.
pub view Staff(toss: Toss, span: Int, children: view()) {
  // A drag begins at once, so a finger that turns out to be scrolling may have changed the coin.
  live drag = fingers.drag<Hold>(if_interrupted: :undo, on.undo: setup.adjust(value.toss))

  fn tick_under(event: PointerEvent) -> F64 { event.x / event.width * F64(span) }

  fn press(event: PointerEvent) {
    if not fingers.may_begin(event) or scene.is_in_take { return }
    from = tick_under(event)
    is_sliding = setup.piece.last_cue > 0 and from < F64(toss.landing + usual_lifetime(toss) / 2)
    @drag.begin(event, Hold { from, toss, is_sliding })
    setup.pick(toss.kind)
  }

  fn move(event: PointerEvent) {
    held = @drag.held_by(event) else return
    if scene.is_in_take { return }
    ticks = tick_under(event) - held.from
    setup.adjust(if held.is_sliding { slid(held.toss, ticks) } else { stretched(held.toss, ticks) })
  }

  <div
    class="staff"
    on.pointerdown={press(event)}
    on.pointermove={move(event)}
    on.pointerup={@drag.lift(event)}
    on.pointercancel={@drag.interrupt(event)}
  >
    <svg viewBox="0 -10 {span} 20" preserveAspectRatio="none" aria-hidden="true">children()</svg>
  </div>
}

fn slid(toss: Toss, ticks: F64) -> Toss {
  beat = ((F64(toss.landing) + ticks) / F64(ticks_per_beat)).round()
  Toss { ..toss, landing: tick_of(beat.to_int_clamped(0, setup.piece.last_cue)) }
}

fn stretched(toss: Toss, ticks: F64) -> Toss {
  extra_spin = ticks * F64(ms_per_tick * most_spin) / F64(toss.kind.full_spin_ms)
  steps = (extra_spin / F64(spin_step)).round().to_int_clamped(-most_spin, most_spin)
  Toss { ..toss, spin: (toss.spin + steps * spin_step).clamp(least_spin, most_spin) }
}
