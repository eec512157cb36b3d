import ./toss { Spot }

// In the middle, a ducat lasts 1.25 ticks for each unit of spin.
fn lone_ducat(spin: Int, targets: List<Beat>) -> Performance {
  Performance(:first_spin, targets, [Toss { kind: :ducat, spin, spot: Spot { x: 0, y: 0 } }])
}

test "an ending isn't given away before it's heard" {
  performance = lone_ducat(720, [6, 9])
  expect performance.ending_by(0, 899) is none and performance.claim_on(6, 899) is none
  expect performance.claim_on(6, 900) == Ending { coin: 0, tick: 900, beat: 6 }
  expect performance.claim_on(9, 9999) is none
  expect performance.points() == 50
}

test "the band ends on the first downbeat after the last target and the last coin" {
  expect lone_ducat(300, [6]).final_beat() == 9
  expect lone_ducat(300, [11, 4]).final_beat() == 12
  expect lone_ducat(725, [1]).final_beat() == 9
}
