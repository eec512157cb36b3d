// What the browser remembers between visits.
import json { Json }
import storage
import ./rules/meter { Beat }
import ./rules/pieces { Piece }
import ./rules/plan { Plan }
import ./rules/score { Points }
import ./rules/toss { Toss }

pub data Best { points: Points, tosses: List<Toss> }
pub Best is Json

// The maps' keys are the pieces' names.
data Progress {
  piece: Piece = :first_spin,
  plans: Map<Text, List<Toss>> = Map(),
  bests: Map<Text, Best> = Map(),
  bests_by_hand: Map<Text, Points> = Map(),
  encore_targets: List<Beat>? = none,
  is_muted: Bool = false,
}

Progress is Json

fn Progress.plan_for(self, piece: Piece) -> Plan {
  tosses = @plans.get(piece.name) else return Plan.opening(piece)
  var plan = Plan.for_piece(piece, tosses)
  if @encore_targets is some(targets) { plan.set_targets(targets) }
  plan
}

live saved = storage.slot("coins-on-a-snare", Progress {})

// The next save sets that text aside, under "coins-on-a-snare.unread".
pub live is_unreadable = @saved.is_unreadable

pub fn last_piece() -> Piece { @saved.value.piece }

pub fn save_piece(piece: Piece) { @saved.change(it => it.piece = piece) }

pub fn plan_for(piece: Piece) -> Plan { @saved.value.plan_for(piece) }

// The change is made to the newest saved plan, which may be another tab's.
pub fn change_plan(piece: Piece, change: pure fn(edit Plan)) {
  @saved.change(it => {
    var plan = it.plan_for(piece)
    change(edit plan)
    it.piece = piece
    it.plans[piece.name] = plan.tosses
    if piece == :encore { it.encore_targets = plan.targets }
  })
}

pub fn best_of(piece: Piece) -> Best? { @saved.value.bests.get(piece.name) }

// Of two takes with the same score, the newer is kept.
pub fn record(piece: Piece, attempt: Best) {
  @saved.change(it => {
    if attempt.points >= (it.bests.get(piece.name)?.points else 1) {
      it.bests[piece.name] = attempt
    }
  })
}

pub fn best_by_hand(piece: Piece) -> Points { @saved.value.bests_by_hand.get(piece.name) else 0 }

pub fn record_by_hand(piece: Piece, points: Points) {
  @saved.change(
    it => it.bests_by_hand[piece.name] = max(points, it.bests_by_hand.get(piece.name) else 0)
  )
}

// Stars go by the best score, however it was played.
pub fn top_points(piece: Piece) -> Points {
  max(best_of(piece)?.points else 0, best_by_hand(piece))
}

pub fn was_muted() -> Bool { @saved.value.is_muted }

pub fn save_muted(is_muted: Bool) { @saved.change(it => it.is_muted = is_muted) }
