// What the player is arranging: the piece, its coins, and the coin that the controls are for.
import ./progress
import ./rules/meter { Beat }
import ./rules/mint { Kind }
import ./rules/pieces { Piece }
import ./rules/plan { Plan }
import ./rules/toss { Toss }
import ./stage

pub var piece = progress.last_piece()
var picked: Kind? = none

pub live plan = progress.plan_for(@piece)

// If the coin that was picked has left the drum, the newest one stands in.
pub live selected: Toss? =
  @plan.tosses.first_where(toss => @picked == some(toss.kind)) else @plan.tosses.last()

pub fn is_selected(kind: Kind) -> Bool { @selected?.kind == some(kind) }

pub fn open(next: Piece) {
  if next == @piece { return }
  stage.clear()
  @piece = next
  progress.save_piece(next)
  @picked = none
}

// Selects a coin, and puts it on the drum if it's still in the purse.
pub fn pick(kind: Kind) {
  revise((edit it) => it.add(kind))
  @picked = kind
}

pub fn adjust(toss: Toss) {
  revise((edit it) => it.put(toss))
  @picked = toss.kind
}

pub fn put_back(kind: Kind) { revise((edit it) => it.remove(kind)) }

pub fn toggle_target(beat: Beat) { revise((edit it) => it.toggle_target(beat)) }

pub fn restore(best: progress.Best) {
  revise((edit it) => it = Plan.for_piece(it.piece, best.tosses))
}

// A take that's playing or being studied no longer matches a plan that has changed, so that ends.
fn revise(change: pure fn(edit Plan)) {
  var revised = copy @plan
  change(edit revised)
  if revised == @plan { return }
  stage.leave()
  progress.change_plan(@piece, change)
}
