import ../rules/house
import ../rules/mint { Kind }
import ../rules/pieces { Piece }
import ../rules/toss { Spin, Spot, Toss }
import ./instruments { Instrument }

fn ticks_of(instrument: Instrument, performance: Performance) -> List<Int> {
  notes_of(performance).filter(note => note.instrument == instrument).map(note => note.tick)
}

fn lone_ducat(spin: Int) -> Performance {
  Performance(:first_spin, [6], [Toss { kind: :ducat, spin, spot: Spot { x: 0, y: 0 } }])
}

test "a bell rings on every target, and on no other beat" {
  for piece in Piece.all {
    targets = pieces.targets(piece)
    expect ticks_of(:bell, Performance(piece, targets, house.solution(piece)))
      == targets.map(beat => beat * 150)
  }
}

test "the bass plays each bar's root on its downbeat" {
  bass = notes_of(lone_ducat(720)).filter(note => note.instrument == :bass)
  expect bass.map(note => (note.tick, note.hz.round()))
    == [(0, 131.0), (450, 98.0), (900, 131.0), (1350, 131.0)]
}

test "after three taps to count in, a coin slaps the head as it falls, and gets a cymbal if it's on the beat" {
  expect ticks_of(:slap, lone_ducat(680)) == [-450, -300, -150, 850]
  expect ticks_of(:cymbal, lone_ducat(680)).is_empty()
  expect ticks_of(:cymbal, lone_ducat(720)) == [900]
}

test "the band plays on for a coin that outlasts the tune" {
  thaler = Toss { kind: :thaler, spin: 1000, spot: Spot { x: 0, y: 0 } }
  expect ticks_of(:bass, Performance(:first_spin, [6], [thaler])) == [0, 450, 900, 1350, 1800, 2250]
}

test "a knock rings both coins, each at its own pitch" {
  heller = Toss { kind: :heller, spin: 500, spot: Spot { x: 0, y: 0 } }
  florin = Toss { kind: :florin, spin: 500, spot: Spot { x: 28, y: 0 } }
  rung = notes_of(Performance(:partners, [6, 9], [heller, florin]))
    .filter(note => note.instrument == :clink)
  expect rung[..2].map(note => (note.tick, note.hz)) == [(1, 3600.0), (1, 2000.0)]
}

test "each of six coins slaps the head once, at its own ending" {
  performance = Performance(:grand_waltz, [6], house.solution(:grand_waltz))
  expect ticks_of(:slap, performance) == [-450, -300, -150] + performance.run.endings.sorted()
}

test "every knock in a heap of coins can be heard, from both of them" (spin: Spin, gap: u8) {
  heap = List.filled_by(3, i => Toss {
    kind: Kind.all[2 * i],
    spin,
    spot: Spot { x: 20 + 5 * i, y: 0 },
    landing: i * gap,
  })

  performance = Performance(:grand_waltz, [6], heap)
  heard = notes_of(performance).filter(note => note.instrument == :clink and note.gain >= 0.075)
  expect heard.map(note => note.tick)
    == performance.run.knocks.flat_map(knock => [knock.tick, knock.tick].list())
}

test "a graze clinks as a blow of 30 mm a second does, which is the lightest that there is" {
  run = lone_ducat(400).run
  graze = Knock { tick: 1, first: 0, second: 0, place: run.frames[0][0].position, impact: :graze }
  expect clinks(run, graze) == clinks(run, Knock { ..graze, impact: :blow(30_000) })
}
