import ../rules/events { events_of }
import ../rules/house
import ../rules/toss { Spot, Toss }

fn lines(tosses: List<Toss>) -> List<Text> {
  run = Take(tosses)
  events_of(run, run.last_tick()).map(event => event_line(run, event))
}

test "a knock names both coins in lane order, unless one has fallen" {
  expect lines(house.solution(:cutting_in).reversed()) == [
    "0.00 s: Thaler lands at 755 rpm",
    "0.00 s: Florin lands at 320 rpm",
    "2.09 s: Thaler and Florin knock",
    "2.22 s: Florin falls, 0.97 s sooner than alone",
    "4.30 s: Thaler knocks the fallen Florin",
    "6.72 s: Thaler falls, 1.45 s sooner than alone",
  ]
}

test "a coin that falls at the moment of a knock isn't yet the fallen one" {
  // The Heller lands on the Thaler, which fells it a tick later, just as the Ducat lands.
  told = lines([
    Toss { kind: :thaler, spin: 1000, spot: Spot { x: -30, y: 0 } },
    Toss { kind: :florin, spin: 1000, spot: Spot { x: 27, y: 0 } },
    Toss { kind: :heller, spin: 300, spot: Spot { x: 0, y: 0 }, landing: 2 },
    Toss { kind: :ducat, spin: 300, spot: Spot { x: 0, y: 100 }, landing: 3 },
  ])
  expect told[3..7] == [
    "0.02 s: Ducat lands at 300 rpm",
    "0.02 s: Thaler and Heller knock",
    "0.02 s: Florin and Heller knock",
    "0.02 s: Heller falls, 1.25 s sooner than alone",
  ]
}

test "an ending can come later than it would alone" {
  run = Take([Toss { kind: :ducat, spin: 400, spot: Spot { x: 0, y: 0 } }])
  expect event_line(run, Event { tick: 500, incident: :ending(0, 499) })
    == "2.50 s: Ducat falls, 0.01 s later than alone"
}
