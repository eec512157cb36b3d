// A take that's being looked back over, and the moment that has been chosen in it.
import ./events { Event, events_of }
import ./matching { Ending }
import ./meter { tick_of }
import ./played { Played }

// The take was played as far as the tick `reached`, and the study runs from 0 to `end`.
pub type Study {
  pub readonly played: Frozen<Played>,
  pub readonly reached: Size,
  pub readonly end: Int,
  pub readonly moment: Int,
  pub readonly events: List<Event>,
}
  claim 0 <= @moment <= @end
  claim @end
    == if @reached < @played.performance.run.last_tick() {
      @reached
    } else {
      150 * @played.performance.final_beat()
    }
  claim @events == events_of(@played.performance.run, @end)
  // If a coin had yet to fall when the take was stopped, nothing later is given away.
  claim if any ending in @played.performance.run.endings { ending > @reached } {
    @moment <= @reached and every event in @events { event.tick <= @reached }
  }

pub fn Study.new(played: Frozen<Played>, reached: Size) -> Study {
  claim result.played == played and result.reached == reached and result.moment == 0

  performance = played.performance
  end = if reached < performance.run.last_tick() {
    Int(reached)
  } else {
    tick_of(performance.final_beat())
  }

  Study { played, reached, end, moment: 0, events: events_of(performance.run, end) }
}

// Goes to a tick, or as near to it as the study runs.
pub fn Study.go_to(edit self, tick: Int) {
  claim if 0 <= tick <= @end { @moment == tick }
  claim identical(self, Study { ..old self, moment: @moment })

  @moment = tick.clamp(0, @end)
}

// From its end, a study plays from the top.
pub fn Study.start_of_play(self) -> Int {
  if @moment == @end { 0 } else { @moment }
}

// The tick of the nearest event before the moment.
pub fn Study.previous(self) -> Int? {
  claim if result is some(tick) {
    tick < @moment and any event in @events { event.tick == tick }
  }

  claim every event in @events {
    event.tick >= @moment or (result is some(tick) and event.tick <= tick)
  }

  @events.map(event => event.tick).filter(tick => tick < @moment).max()
}

// The tick of the nearest event after the moment.
pub fn Study.next(self) -> Int? {
  claim if result is some(tick) {
    tick > @moment and any event in @events { event.tick == tick }
  }

  claim every event in @events {
    event.tick <= @moment or (result is some(tick) and event.tick >= tick)
  }

  @events.map(event => event.tick).filter(tick => tick > @moment).min()
}

// The place in the list of the last event that has happened by the moment.
pub fn Study.latest_event(self) -> Size? { @events.find_last_where(event => event.tick <= @moment) }

// What's still to come in a coin's lane. `rattle` has the first and last ticks of the rest of it.
pub data Pencil { rattle: (Int, Int)?, knocks: List<Int>, ending: Ending?, runs_on: Bool }

// All that a lane will have in ink by the study's end, and doesn't have at the moment. The score is
// `span` ticks long.
pub fn Study.pencil(self, coin: Int, span: Int) -> Pencil {
  require 0 <= coin < @played.performance.run.tosses.size
  spec take_run = @played.performance.run
  spec falls = take_run.endings[coin]

  // Each mark is in pencil or in ink, and never both. Together they're the ink at the end.
  claim every tick in 0..take_run.frames.size {
    (result.rattle is some((first, last)) and first <= tick < last)
      == (@moment <= tick < @end and take_run.frames[tick][coin].is_spinning())
  }

  claim is_permutation(
    take_run.knocks_on(coin, @moment) + result.knocks,
    take_run.knocks_on(coin, @end),
  )
  claim every tick in result.knocks { tick > @moment }
  claim (result.ending is not none) == (@moment < falls <= @end)
  claim result.runs_on == (@moment < span <= @end and falls > span)

  // The ending is the very one that the coin gets, so its bell and its verdict are too.
  claim if result.ending is some(ending) {
    every later in falls..=@end { @played.performance.ending_by(coin, later) == some(ending) }
  }

  // A finished take hides no ending.
  claim if @reached >= take_run.last_tick() and @moment < falls { result.ending is not none }

  // An unfinished one gives away nothing from after its stop.
  claim if any ending in take_run.endings { ending > @reached } {
    (if result.rattle is some((first, last)) { first < last <= @reached })
      and (every tick in result.knocks { tick <= @reached })
      and (if result.ending is some(ending) { ending.tick <= @reached })
      and (if result.runs_on { span <= @reached })
  }

  run = @played.performance.run
  (from, to) = (max(@moment, run.tosses[coin].landing), min(@end, run.endings[coin]))
  Pencil {
    rattle: if from < to { (from, to) } else { none },
    knocks: run.knocks_on(coin, @end).filter(tick => tick > @moment),
    ending: if @moment < run.endings[coin] {
      @played.performance.ending_by(coin, @end)
    } else {
      none
    },
    runs_on: run.runs_on(coin, span, @end) and not run.runs_on(coin, span, @moment),
  }
}
