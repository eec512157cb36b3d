import ./toss { Spot, Toss }

// This coin falls 720 ticks after it lands, and the bell is at tick 900.
const lone_ducat =
  Plan.for_piece(:first_spin, [Toss { kind: :ducat, spin: 576, spot: Spot { x: 0, y: 0 } }])

test "a take has points from when its last coin is down" {
  played = Played(lone_ducat, :on_cue)
  expect played.points_by(719) is none and played.points_by(720) == 0
}

test "by hand, a coin lands when it's let go, and the plan keeps its cue" {
  held = Played(lone_ducat, :by_hand(Hand(lone_ducat)))
  dropped = try held.after_letting_go(100)
  expect held.performance.run.endings == [870] and dropped.performance.run.endings == [820]
  expect dropped.plan == lone_ducat and dropped.after_letting_go(110) is none
}

test "only a take by hand has a coin to let go" {
  expect Played(lone_ducat, each(Manner.on_cue, Manner.demonstration)).after_letting_go(0) is none
}
