import ./plan { Plan }
import ./toss { Spot, Toss }

// The Florin is knocked at tick 417 and falls at 444. The Thaler is knocked at 417 and 860, and
// falls at 1344.
fn cutting_in(reached: Size, moment: Int) -> Study {
  tosses = [
    Toss { kind: :florin, spin: 320, spot: Spot { x: -58, y: 0 }, turning: :counter },
    Toss { kind: :thaler, spin: 755, spot: Spot { x: 23, y: 47 } },
  ]
  var study = Study(Frozen.of(Played(Plan.for_piece(:cutting_in, tosses), :on_cue)), reached)
  study.go_to(moment)
  study
}

const blank = Pencil { rattle: none, knocks: [], ending: none, runs_on: false }

test "at the first beat, all of a finished take is in pencil" {
  expect cutting_in(1900, 0).pencil(1, 2250) == Pencil {
    rattle: (0, 1344),
    knocks: [417, 860],
    ending: Ending { coin: 1, tick: 1344, beat: 9 },
    runs_on: false,
  }
}

test "a knock or an ending at the very moment isn't in pencil" {
  expect cutting_in(1900, 416).pencil(0, 2250).knocks == [417]
  expect cutting_in(1900, 417).pencil(0, 2250).knocks.is_empty()
  expect cutting_in(1900, 443).pencil(0, 2250).ending == Ending { coin: 0, tick: 444, beat: 3 }
  expect cutting_in(1900, 444).pencil(0, 2250) == blank
}

test "the pencil of an unfinished take goes up to its stop, and no further" {
  expect cutting_in(0, 0).pencil(1, 2250) == blank
  expect cutting_in(859, 0).pencil(1, 2250) == Pencil { ..blank, rattle: (0, 859), knocks: [417] }
  expect cutting_in(860, 0).pencil(1, 2250).knocks == [417, 860]
  expect cutting_in(443, 0).pencil(0, 2250).ending is none
  expect cutting_in(444, 0).pencil(0, 2250).ending is not none
}

test "running on is in pencil until the score's end, if the take got that far" {
  expect cutting_in(1900, 899).pencil(1, 900).runs_on
  expect not cutting_in(1900, 900).pencil(1, 900).runs_on
  expect not cutting_in(1900, 0).pencil(1, 1344).runs_on
  expect cutting_in(900, 0).pencil(1, 900).runs_on and not cutting_in(899, 0).pencil(1, 900).runs_on
}
