// What the player is arranging: the piece, its coins, and the coin that the controls are for.
import ./rules/mint { Kind }
import ./rules/pieces { Piece }
import ./rules/plan { Plan }
import ./rules/toss { Toss }

pub var plan = Plan.opening(:first_spin)
var picked: Kind? = none

pub live piece = @plan.piece

// If the coin that was picked has left the drum, the newest one stands in.
pub live selected: Toss? =
  @plan.tosses.first_where(toss => @picked == some(toss.kind)) else @plan.tosses.last()

pub fn is_selected(kind: Kind) -> Bool { @selected?.kind == some(kind) }

pub fn open(next: Piece) {
  @plan = Plan.opening(next)
  @picked = none
}

// Selects a coin, and puts it on the drum if it's still in the purse.
pub fn pick(kind: Kind) {
  @plan.add(kind)
  @picked = kind
}

pub fn adjust(toss: Toss) {
  @plan.put(toss)
  @picked = toss.kind
}

pub fn put_back(kind: Kind) { @plan.remove(kind) }
