// A take as it was played: of which plan, in what manner, and what came of that.
import ./hand { Hand }
import ./performance { Performance }
import ./plan { Plan }
import ./score { Points }

// In a demonstration, the house plays its own coins.
pub type Manner = on_cue | by_hand(Hand) | demonstration

// By hand, `plan` has each coin's cue, and `performance` has when it really lands. This doesn't
// say how far the take has got, which changes in every frame.
pub type Played {
  pub readonly plan: Plan,
  pub readonly manner: Manner,
  pub readonly performance: Frozen<Performance>,
}

pub fn Played.new(take plan: Plan, take manner: Manner) -> Played {
  tosses = if manner is :by_hand(hand) { hand.tosses } else { plan.tosses }
  Played { performance: Frozen.of(Performance(plan.piece, plan.targets, tosses)), plan, manner }
}

pub fn Played.hand(self) -> Hand? {
  if @manner is :by_hand(hand) { hand } else { none }
}

// The take as it goes on from a press at the tick `now`, or none if that lets no coin go.
pub fn Played.after_letting_go(self, now: Int) -> Played? {
  var hand = try @hand()
  if hand.let_go(now) { Played(@plan, :by_hand(hand)) } else { none }
}

// The score is known once the last coin is down.
pub fn Played.points_by(self, tick: Int) -> Points? {
  if tick >= @performance.run.last_tick() { @performance.points() } else { none }
}
