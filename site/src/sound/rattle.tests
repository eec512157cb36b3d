import ../rules/house
import ../rules/toss { Spot, Toss }

const samples_per_tick = 100

// What a rattle did in one tick.
data Heard { peak: F64, strikes: Int }

fn listen(run: Take, coin: Int) -> List<Heard> {
  var rattle = Rattle(Wobble.of(run, coin), F64(samples_per_tick * 200))
  var heard = List<Heard>()
  for tick in 0..run.last_tick() + 50 {
    before = rattle.strikes
    var peak = 0.0
    for step in 0..samples_per_tick {
      var out = Stereo {}
      rattle.play(tick, F64(step) / F64(samples_per_tick), edit out)
      peak = max(peak, out.left.abs() + out.right.abs())
    }

    heard.push(Heard { peak, strikes: rattle.strikes - before })
  }

  heard
}

// It lands at tick 100, and ends at tick 1100.
const lone_ducat = Toss {
  kind: :ducat,
  spin: 800,
  spot: Spot { x: 0, y: 0 },
  turning: :counter,
  landing: 100,
}

test "a rattle gets faster and louder, second by second" {
  // Each second's loudness leaves out its first tenth, where the first has the thump of the
  // landing.
  seconds = listen(Take([lone_ducat]), 0)[100..1100].chunks(200).map(second => Heard {
    peak: second[20..].sum(heard => heard.peak),
    strikes: second.sum(heard => heard.strikes),
  })

  // After its landing, it strikes 7.48 / √tilt times a second, as the tilt falls evenly from 0.8.
  expect seconds.map(second => second.strikes) == [1 + 8, 10, 12, 16, 35]
  for i in 1..5 { expect seconds[i].peak > seconds[i - 1].peak }
}

test "a rattle sounds in every tick from its landing to its ending, and at no other time" {
  bully = Toss { kind: :thaler, spin: 1000, spot: Spot { x: 50, y: 0 } }
  run = Take([lone_ducat, bully])
  expect run.endings[0] < 1050
  for coin, toss in run.tosses {
    for tick, heard in listen(run, coin) {
      expect (heard.peak > 0.0) == (toss.landing <= tick < run.endings[coin])
    }
  }
}

test "a coin on the left of the drum is louder in the left ear" {
  run = Take([Toss { kind: :ducat, spin: 500, spot: Spot { x: -90, y: 0 } }])
  var rattle = Rattle(Wobble.of(run, 0), 20_000.0), out = Stereo {}
  rattle.play(0, 0.0, edit out)
  expect out.left.abs() > 2.0 * out.right.abs()
}

test "each of six coins strikes twice for each turn of its own rim, through all their knocks" {
  set_time_limit(2m)
  run = Take(house.solution(:grand_waltz))
  expect not run.knocks.is_empty()
  for coin, toss in run.tosses {
    // The first strike is the landing. A tick's last sample falls just short of the next frame.
    var strikes = -1
    for tick, heard in listen(run, coin)[..run.endings[coin]] {
      strikes += heard.strikes
      if tick < toss.landing { continue }
      (from, to) = (run.frames[tick][coin].phase.abs(), run.frames[tick + 1][coin].phase.abs())
      expect (to - (to - from) / 50) / 500_000 <= strikes <= to / 500_000
    }
  }
}

test "each strike is heard, and nothing else is" {
  // These three seconds come after the landing has died down, and before the strikes run together.
  heard = listen(Take([lone_ducat]), 0)
  for tick in 150..750 {
    is_louder = max(heard[tick].peak, heard[tick + 1].peak) > 2.0 * heard[tick - 1].peak
    if heard[tick].strikes > 0 { expect is_louder }
    if heard[tick].strikes + heard[tick + 1].strikes + heard[tick - 1].strikes == 0 {
      expect not is_louder
    }
  }
}

test "a rattle moves between the ears as its coin wanders" {
  run = Take([Toss { kind: :thaler, spin: 1000, spot: Spot { x: -100, y: 0 } }])
  tick = run.endings[0] - 10
  expect run.frames[tick][0].position.x > 0
  var rattle = Rattle(Wobble.of(run, 0), 20_000.0), out = Stereo {}
  rattle.play(tick, 0.0, edit out)
  expect out.right.abs() > out.left.abs()
}
