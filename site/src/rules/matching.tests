// Each ending's coin and beat. A beat is 150 ticks.
fn matched(ticks: [Int], targets: [Beat]) -> List<(Int, Beat?)> {
  match_endings(ticks, targets).map(ending => (ending.coin, ending.beat))
}

test "endings choose in the order that they're heard, whatever the order of the coins or the beats" {
  expect matched([1340, 910], [9, 6]) == [(1, some(6)), (0, some(9))]
}

test "an early ending takes the beat that a later one would have hit exactly" {
  expect matched([900, 600], [6, 9]) == [(1, some(6)), (0, some(9))]
}

test "an ending can go back for a beat that has passed" {
  expect matched([1300, 1400], [3, 9]) == [(0, some(9)), (1, some(3))]
}

test "ties go to the earlier beat, and to the first coin" {
  expect matched([1050], [8, 6]) == [(0, some(6))]
  expect matched([900, 900], [6, 7]) == [(0, some(6)), (1, some(7))]
}

test "a coin too many gets no beat, even if a target is listed twice" {
  expect matched([900, 905], [6, 6]) == [(0, some(6)), (1, none)]
  expect matched([900], []) == [(0, none)]
  expect matched([], [6]).is_empty()
}
