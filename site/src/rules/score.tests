fn on_beat_six(tick: Int) -> Ending { Ending { coin: 0, tick, beat: 6 } }

test "points fall with the size of the miss, early or late" {
  expect [0, 50, 55, -120, 400, -750, 9000].map(ms => Int(points_for(ms)))
    == [100, 100, 99, 90, 50, 0, 0]
}

test "lateness is measured from the claimed beat" {
  expect lateness_ms(on_beat_six(880)) == -100
  expect lateness_ms(Ending { coin: 0, tick: 900, beat: none }) is none
}

test "a missing coin and a spare coin both count as nothing" {
  expect total([on_beat_six(900), on_beat_six(980)], 2) == 75
  expect total([on_beat_six(900)], 3) == 33
  expect total([on_beat_six(900), Ending { coin: 1, tick: 900, beat: none }], 1) == 50
  expect total([], 0) == 0
}

test "stars come at 60, 80 and 95 points" {
  expect [59, 60, 79, 80, 94, 95].map(points => stars(points)) == [0, 1, 1, 2, 2, 3]
}
