import ./coin { lifetime_alone }
import ./matching { match_endings }
import ./plan { Plan }
import ./score
import ./take { Take }

test "every piece can be played for 100 points, with settings that a player can choose" {
  for piece in Piece.all {
    tosses = solution(piece)
    targets = pieces.targets(piece)
    expect score.total(match_endings(Take(tosses).endings, targets), targets.size) == 100
    expect Plan.for_piece(piece, tosses).tosses == tosses
    expect tosses.all(each_toss => each_toss.spin % toss.spin_step == 0)
    expect targets.all(beat => beat < piece.beats())
  }
}

test "as its hint says, no coin in Cutting In can make the first beat without a knock" {
  for kind in pieces.purse(:cutting_in) {
    (soonest, _) = lifetime_alone(coin(kind, toss.least_spin, 0, 0, :clockwise, 0))
    expect score.points_for((soonest - tick_of(3)) * meter.ms_per_tick) < 60
  }
}
